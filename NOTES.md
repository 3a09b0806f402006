# Notes

## Open questions about the spec
- **Which room keeps floor that two rooms claim?** The spec only says that it isn't counted twice. The smaller room keeps it, so a closet that's drawn inside a bedroom stays a closet. Between equal areas, the name that sorts first keeps it.
- **May any room be a bedroom?** Only one whose use is `bedroom`, so a kitchen that meets every condition isn't advertised as one. It also needs some included floor, even if the agency sets no conditions.
- **Does any floor count in part?** Some standards count a balcony, or floor under 2 m, at a half or a quarter. The spec speaks only of included and excluded area, so floor counts in full or not at all.
- **Are openings that touch one hole?** They are, so a stairwell is cut whether it's drawn whole or flight by flight. The other way, of judging each alone, advertises more. Pieces with even 1 cm between them are still judged apart.
- **Should access ask for more than a chain of doors?** It doesn't. A bedroom qualifies through a crawl space that's 60 cm high, by a door between rooms that only meet at a corner, or by stairs from story 0 to story 7. Refusing those would need a least headroom and door width in the rules.
- **Should `Fits()` ask for more?** It's true for a room that's far from all the others, for a copy of a room on the wrong story, which is then counted again, and for an opening or a slope that's drawn almost wholly outside its room, which then cuts almost nothing. Reporting those would also flag an annex, or a stairwell that crosses a wall.
- **Does a bedroom need a least width?** It doesn't, so a strip of 0.6 by 12 m meets a minimum of 7 m². So do two patches of 4 m² that one outline joins by a line.
- **Must the window that opens be large enough by itself?** It needn't, so a fixed pane and a tiny vent meet `MustOpen`. Fire rules often ask for one that a person can climb through.
- **Should a bedroom's shares be judged before rounding?** They're judged on the statement's whole square centimeters, so that a reader can check them. A room that's within 1 cm² of the line can go either way: one of 301 by 301 cm with exactly half of its floor tall enough misses a rule of 50%.
- **Should a height rule with no height be refused?** It isn't. `HeightRule{MinPercent: 50}` asks for 0 cm, which every room meets, though a rule with no percentage is refused.

## Rules that must always hold
1. A room's included and excluded areas add up to its area, in whole square centimeters, and the home's totals are the sums of its rooms'.
2. Rooms that overlap are always reported, and no floor is counted twice.
3. Floor that's too low or open is never advertised, and nor is storage or a balcony unless the agency's rules say so. Rounding never makes a home larger.
4. A room is called a bedroom only if it meets every condition that the agency supplied, for size, height, window and access.
5. The same home gets the same figures, whatever order its rooms are listed in, wherever its outlines start, and however a hole in its floor is divided into openings.

## Other rules
- Areas are exact until they're rounded down, once after each cut. An exclusion is the difference between two such figures, so it's within 1 cm² of exact. A reported overlap is rounded up, so that a sliver shows.
- Floor with several reasons for exclusion is listed under the first of: overlap, opening, low ceiling, use.
- A figure that equals a rule's minimum meets it. So floor at exactly the minimum height counts, and an opening of exactly the minimum area is cut.
- Openings on one story that overlap or touch, even at a corner, are one hole. It's the hole's whole area that's compared with the minimum, including any part that's outside the rooms.
- Where a slope runs below the floor, that floor is excluded as too low, whatever the rules say.
- A bedroom's size is its included area. The shares for height and windows are of that area too, in whole square centimeters.
- Access goes by a room's use, so barring bedrooms also bars a would-be bedroom that doesn't qualify. The room with the entrance is passed through like any other.
- A route goes through as few rooms as it can. Which of two equally short ones is given can depend on the order of the rooms and doors.
- A door between stories stands for stairs, and is taken on trust. So are windows and entrances.
- An outline may repeat a corner or touch itself, as it has to around a chimney.
- Names are compared exactly, and mustn't be blank. A door that names no room is refused, and so is a slope that's over none of its room.
- The small caller refuses a listing with a field that's unknown or given twice, or with a corner or a spot that lacks a number.
- A name may hold any character, and the library returns it as it came, in an error too. The small caller prints control characters and direction marks as escapes, such as `\n`.
