# Notes

## Open questions about the spec
None.

## Rules that must always hold
1. A room's included and excluded areas add up to its area, in whole square centimeters, and the home's totals are the sums of its rooms'.
2. Rooms that overlap are always reported, and no floor is counted twice.
3. Floor that's too low or open is never advertised, and nor is storage or a balcony unless the agency's rules say so. Rounding never makes a home larger: no room includes more than exact arithmetic would give under the rules.
4. A room is called a bedroom only if it meets every condition that the agency supplied, for size, height, window and access.
5. The same home gets the same figures, whatever order its rooms are listed in, wherever its outlines start, and however a hole in its floor is divided into openings.
6. A home never fits if one of its openings lies mostly outside the rooms.
7. Adding height bands to rules that had none never makes a room larger, and never makes it a bedroom.
8. The order of the height bands never changes a statement.
9. Counting closets changes no included or excluded area, and never takes a bedroom away.
10. No statement rests on a slope that's wholly above its room's ceiling, or whose spots are nearly in a line.
11. A name is either kept exactly as given, or refused.

## Other rules
### Areas
- Areas are exact until they're rounded down, once after each cut. What a cut excludes, or a band holds, is the difference between two such figures, so it's within 1 cm² of exact. A reported overlap is rounded up, so that a sliver shows.
- Floor with several reasons for exclusion is listed under the first of: overlap, opening, low ceiling, height bands (`Reduced`), use (`ByUse`).
- A figure that equals a rule's minimum meets it, so floor at exactly the minimum height counts.
- Of two rooms that claim the same floor, the smaller keeps it, so a closet that's drawn inside a bedroom stays a closet. Between equal areas, the name that sorts first, byte by byte, keeps it.
- An outline may repeat a corner or touch itself, as it has to around a chimney.
- Where a slope runs below the floor, that floor is excluded as too low, whatever the rules say.
- A height band starts at the next lower band's `Below`, or at `MinHeight`, and stops just short of its own. It applies in rooms of every use. Floor above every band, or open to the sky, counts in full, but a slope over an open balcony gives its headroom. A room lists just the bands that it has floor in, lowest first.
- A line's `Percent` is 100 if its use counts in full, and 0 if it's left out.
- Openings on one story that overlap or touch, even at a corner, are one hole, and those with even 1 cm between them aren't. The hole's whole area is compared with the minimum, including any part that's outside the rooms.
- Each opening is judged stray by itself, before any rounding, however small it is and whatever it touches. Rooms of every use hold it, and floor that several claim counts once. Stray openings are named in the listing's order. Being stray doesn't change what's cut, so dividing a hole can change whether a home fits, though not its figures.

### Bedrooms
- Height, window and access are judged without a room's closets. The percentages are judged on the statement's whole square centimeters, so that a reader can check them, and a room that's within 1 cm² of the line can go either way.
- `TallArea` is real floor, so it can exceed the included area. It's 0 for a use that's left out.
- A closet counts whether or not storage is advertised, and once, however many doors lead to it and whichever room they name first. A door to a room of another use, such as a hall, doesn't stop it from counting. Storage that's only reached through another closet isn't one.
- Closets and access go by a room's use. So a would-be bedroom that doesn't qualify still has its `ClosetArea`, still shares a closet, and is still barred where bedrooms are. `ClosetArea` is 0 for other uses, and without `CountClosets`.
- A route goes through as few rooms as it can, and the room with the entrance is passed through like any other. Which of two equally short routes is given can depend on the order of the rooms and doors.
- A door between stories stands for stairs, and is taken on trust. So is an entrance.

### Names and refusals
- Names are compared exactly, and mustn't be blank. They may hold any character.
- The Go package's own refusals come first. Then the home is checked, then the rules, and then each room's own `Percent`.
- A door that names no room is refused, and so is a slope that's over none of its room.
- A room's slopes are checked in their order. Of one slope's faults, the last two are spots that are nearly in a line, and then being above the ceiling.
- A band is refused if it isn't above `MinHeight`, is over 1 km, or has a percentage outside 1 to 99. It's named by its place as given, for the first of those faults. Only then are the bands refused if they don't rise in both height and percentage.
- A share is refused if it's outside 1 to 100, or its `MaxPercent` is under it or over 100, where 0 means the share's `Percent`. Failing that, it's refused if its use is also included in full. A room's own `Percent` of 0 means none. Any other is refused unless its use has a share, and it's from 1 to that maximum.
- A bedroom height rule whose height is 0 is refused with "has no height". One that has no percentage either is refused for the percentage.

### The small caller
- It refuses a listing for the first of these that applies. Of several of one kind, it names the first in the text. A repeated or null field is named as the listing spells it.
  1. It isn't valid UTF-8, or has an escape for half a character.
  2. It isn't JSON.
  3. A field is unknown, or a value is of the wrong type.
  4. A field is given twice.
  5. A corner or a spot lacks a number.
  6. More input follows it.
  7. A field is `null` where that doesn't mean none.
  8. It has no `Rules`.
- An item of a list that's `null` is read as an empty one, and refused as that.
- Its table has a Reduced column only if some room has such an area. Between the totals and any checks it prints the working, room by room: a line for each band, then one for a share from 1 to 99, with the floor after bands, even if that's 0, then one for a `ClosetArea` that isn't 0.
- It prints a name's control characters and direction marks as escapes, such as `\n`.
