#include "lib/floor_area_rt.c"
#include "lib/floor_area_try.c"
