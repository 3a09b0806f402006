package floorarea

// Rules are an agency's measuring rules.
type Rules struct {
	MinHeight        int // Floor with less headroom than this is excluded.
	MinOpeningArea   int // An opening that's smaller than this counts as floor.
	IncludeStorage   bool
	IncludeBalconies bool
}
