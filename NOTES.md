# Notes

## Open questions about the spec
- **Which room keeps floor that two rooms claim?** The spec only says that it isn't counted twice. The smaller room keeps it, so a closet that's drawn inside a bedroom stays a closet. Between equal areas, the name that sorts first keeps it.
- **May any room be a bedroom?** Only one whose use is `bedroom`, so a kitchen that meets every condition isn't advertised as one. It also needs some included floor, even if the agency sets no conditions.
- **Does any floor count in part?** Some standards count a balcony, or floor under 2 m, at a half or a quarter. The spec speaks only of included and excluded area, so floor counts in full or not at all.

## Rules that must always hold
1. A room's included and excluded areas add up to its area, in whole square centimeters, and the home's totals are the sums of its rooms'.
2. Rooms that overlap are always reported, and no floor is counted twice.
3. Floor that's too low or open is never advertised, and nor is storage or a balcony unless the agency's rules say so. Rounding never makes a home larger.
4. A room is called a bedroom only if it meets every condition that the agency supplied, for size, height, window and access.
5. The same home gets the same figures, whatever order its rooms are listed in, and wherever its outlines start.
