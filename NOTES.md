# Notes

## Open questions about the spec
None.

## Rules that must always hold
1. A room's included and excluded areas add up to its area, in whole square centimeters, and the home's totals are the sums of its rooms'.
2. Rooms that overlap are always reported, and no floor is counted twice.
3. Floor that's too low or open is never advertised, and nor is storage or a balcony unless the agency's rules say so. Rounding never makes a home larger: no room includes more than exact arithmetic would give under the rules.
4. A room is called a bedroom only if it meets every condition that the agency supplied, for size, height, window and access.
5. The same home gets the same figures, whatever order its rooms are listed in, wherever its outlines start, and however a hole in its floor is divided into openings.
6. A home never fits if one of its openings lies mostly outside the rooms.
7. Adding height bands to rules that had none never makes a room larger, and never makes it a bedroom.
8. The order of the height bands never changes a statement.
9. Counting closets changes no included or excluded area, and never takes a bedroom away.
10. No statement rests on a slope that's wholly above its room's ceiling, or whose spots are nearly in a line.
11. A name is either kept exactly as given, or refused.

## Other rules
- Areas are exact until they're rounded down, once after each cut. What a cut excludes is the difference between two such figures, so it's within 1 cm² of exact. A reported overlap is rounded up, so that a sliver shows.
- A height band starts at the next lower band's `Below`, or at `MinHeight`, and stops just short of its own `Below`. Floor with that headroom counts at the band's percentage, in rooms of every use. Floor above every band, or open to the sky, counts in full. Where an open balcony is under a slope, the slope gives its headroom.
- A room's usable floor is what's left after overlaps, openings and floor that's too low. A band's area is the usable floor that reaches its start less that which reaches its `Below`, each rounded down first. A room lists its bands lowest first, and omits one whose area is 0.
- A room's share is 100% if its use counts in full, and 0 if it's left out. Under a storage or balcony share, it's the room's own `Percent`, or the share's if the room's is 0. A room may give from 1 to the share's `MaxPercent`, where a `MaxPercent` of 0 means the share's `Percent`.
- Each band's area at its percentage is added to the floor above the bands, and the sum is rounded down once. What that takes from the usable floor is `Reduced`. The share is then applied and rounded down again, and what it takes is `ByUse`. The totals for living space, storage and balconies are after bands and before shares.
- A band is refused if it isn't above `MinHeight` (as a negative one isn't), is over 1 km, or has a percentage outside 1 to 99. It's named by its place as given, for the first of those faults. Only then are the bands refused if they don't rise in both height and percentage.
- A share is refused if it's outside 1 to 100, or its maximum is under it or over 100. Failing that, it's refused if its use is also included in full. A room's own percentage is refused if it's out of range or its use has no share, which is judged once the rest of the input is valid.
- Of two rooms that claim the same floor, the smaller keeps it, so a closet that's drawn inside a bedroom stays a closet. Between equal areas, the name that sorts first keeps it.
- Floor with several reasons for exclusion is listed under the first of: overlap, opening, low ceiling, height bands, use.
- A figure that equals a rule's minimum meets it. So floor at exactly the minimum height counts, and an opening of exactly the minimum area is cut.
- Openings on one story that overlap or touch, even at a corner, are one hole. Pieces with even 1 cm between them are judged apart. It's the hole's whole area that's compared with the minimum, including any part that's outside the rooms.
- An opening is stray when less than half of its area lies in the rooms of its story. Exactly half is enough, judged before any rounding. Rooms of every use count, and floor that several claim counts once.
- Each opening is judged stray by itself, however small it is and whatever it touches. So dividing a hole can change whether a home fits, though not its figures. Stray openings are named in the listing's order, and being stray doesn't change what's cut.
- Where a slope runs below the floor, that floor is excluded as too low, whatever the rules say.
- A slope may be outlined far beyond its room, since one roof covers many rooms. However it's outlined, it's refused if its plane is higher than `CeilingHeight` at every corner of the room. Exactly that height is allowed, and a balcony that's open to the sky is exempt.
- A slope is refused if, on the plan, any spot is less than 10 cm from the straight line through the other two. Exactly 10 is enough, judged without rounding. Of one slope's faults, that comes after all others but being above the ceiling, which comes last.
- A room's story and its distance from the others are taken on trust.
- Only a room whose use is `bedroom` qualifies as one. It needs some included floor of its own, even if the agency sets no conditions. Beyond that, it's held only to the conditions that an agency can supply, whose limits are in README.md.
- A bedroom's size is its included area plus its `ClosetArea`. Height, window and access are judged without its closets. The percentages for height and windows are of its usable floor, and are judged on the statement's whole square centimeters, so that a reader can check them. A room that's within 1 cm² of the line can go either way.
- A closet is a storage room that opens off a bedroom, by a door on the same story that isn't reported as too far apart. The door may name either room first. Storage that's only reached through another closet isn't one. A closet stays storage, in its own line and in the totals.
- Under `CountClosets`, a room whose use is `bedroom` has the floor of its own closets as its `ClosetArea`, whether or not it qualifies. That floor is after cuts and bands and before any share, so it counts whether or not storage is advertised. `ClosetArea` is 0 for other uses, and when the rule is off.
- A closet counts once, however many doors lead to it. If it's a closet of several rooms whose use is `bedroom`, it counts for none, even if only one of them could qualify. A door to a room of another use, such as a hall, doesn't stop it from counting.
- `TallArea` is real floor, so it can exceed the included area. It's 0 for a use that's left out.
- A bedroom height rule whose height is 0 is refused with "has no height". One that has no percentage either is refused for the percentage. A `MinHeight` of 0 means no minimum.
- Access goes by a room's use, so barring bedrooms also bars a would-be bedroom that doesn't qualify. The room with the entrance is passed through like any other.
- A route goes through as few rooms as it can. Which of two equally short ones is given can depend on the order of the rooms and doors.
- A door between stories stands for stairs, and is taken on trust. So are windows and entrances.
- An outline may repeat a corner or touch itself, as it has to around a chimney.
- Names are compared exactly, and mustn't be blank. A door that names no room is refused, and so is a slope that's over none of its room.
- The small caller refuses a listing with a field that's unknown or given twice, or with a corner or a spot that lacks a number.
- The small caller refuses a listing without `Rules`, though `"Rules": {}` is allowed. `null` means none for a list, a share, or a bedroom's height, window or access rule. For any other field it's refused, and the first such field is named as the listing spells it.
- The small caller refuses a listing that isn't valid UTF-8, or that has an escape for half a character, before it looks for any other fault.
- The small caller's table has a Reduced column only if some room has such an area. Between the totals and any checks it prints the working, room by room: a line for each band, then one for a share from 1 to 99, with the area that the share applies to, even if that's 0, then one for a `ClosetArea` that isn't 0.
- A name may hold any character, and the library returns it as it came, in an error too. The small caller prints control characters and direction marks as escapes, such as `\n`.
