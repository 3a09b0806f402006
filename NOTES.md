# Notes

## Open questions about the spec
None.

## Rules that must always hold
1. A room's included and excluded areas add up to its area, in whole square centimeters, and the home's totals are the sums of its rooms'.
2. Rooms that overlap are always reported, and no floor is counted twice.
3. Floor that's too low or open is never advertised, and nor is storage or a balcony unless the agency's rules say so. Rounding never makes a home larger.
4. A room is called a bedroom only if it meets every condition that the agency supplied, for size, height, window and access.
5. The same home gets the same figures, whatever order its rooms are listed in, wherever its outlines start, and however a hole in its floor is divided into openings.
6. A home never fits if one of its openings lies mostly outside the rooms.

## Other rules
- Areas are exact until they're rounded down, once after each cut. An exclusion is the difference between two such figures, so it's within 1 cm² of exact. A reported overlap is rounded up, so that a sliver shows.
- Floor counts in full or not at all.
- Of two rooms that claim the same floor, the smaller keeps it, so a closet that's drawn inside a bedroom stays a closet. Between equal areas, the name that sorts first keeps it.
- Floor with several reasons for exclusion is listed under the first of: overlap, opening, low ceiling, use.
- A figure that equals a rule's minimum meets it. So floor at exactly the minimum height counts, and an opening of exactly the minimum area is cut.
- Openings on one story that overlap or touch, even at a corner, are one hole. Pieces with even 1 cm between them are judged apart. It's the hole's whole area that's compared with the minimum, including any part that's outside the rooms.
- An opening is stray when less than half of its area lies in the rooms of its story. Exactly half is enough, judged before any rounding. Rooms of every use count, and floor that several claim counts once.
- Each opening is judged stray by itself, however small it is and whatever it touches. So dividing a hole can change whether a home fits, though not its figures. Stray openings are named in the listing's order, and being stray doesn't change what's cut.
- Where a slope runs below the floor, that floor is excluded as too low, whatever the rules say.
- A slope may be outlined far beyond its room, since one roof covers many rooms.
- A room's story and its distance from the others are taken on trust.
- Only a room whose use is `bedroom` qualifies as one. It needs some included floor, even if the agency sets no conditions. Beyond that, it's held only to the conditions that an agency can supply, whose limits are in README.md.
- A bedroom's size is its included area. The shares for height and windows are of that area too, and are judged on the statement's whole square centimeters, so that a reader can check them. A room that's within 1 cm² of the line can go either way.
- A bedroom height rule whose height is 0 is refused with "has no height". One that has no percentage either is refused for the percentage. A `MinHeight` of 0 means no minimum.
- Access goes by a room's use, so barring bedrooms also bars a would-be bedroom that doesn't qualify. The room with the entrance is passed through like any other.
- A route goes through as few rooms as it can. Which of two equally short ones is given can depend on the order of the rooms and doors.
- A door between stories stands for stairs, and is taken on trust. So are windows and entrances.
- An outline may repeat a corner or touch itself, as it has to around a chimney.
- Names are compared exactly, and mustn't be blank. A door that names no room is refused, and so is a slope that's over none of its room.
- The small caller refuses a listing with a field that's unknown or given twice, or with a corner or a spot that lacks a number.
- A name may hold any character, and the library returns it as it came, in an error too. The small caller prints control characters and direction marks as escapes, such as `\n`.
