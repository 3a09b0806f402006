# Listing Floor Area Statement

Two agents can measure the same attic and advertise very different sizes. This library works out a home's advertisable area from its room outlines and ceiling heights, under an agency's measuring rules. Its statement shows what each room includes, what was excluded and why, and which rooms are bedrooms.

It's written in Stet, for a Go service to call. It keeps nothing and reads no files.

## Try it
You need Stet, and Go 1.24 or later with cgo and a C compiler. Run these in this folder, to build the library and its small caller, and to measure a sample attic:

```sh
stet release floor_area.stet --lib c -o go/lib
go build -C go -o ../out/statement ./cmd/statement
out/statement < go/cmd/statement/testdata/attic.json
```
```
  Area m²  Included  Overlap  Opening  Too low  By use  Room
  32.0000   21.7500        -   2.2500   8.0000       -  Lounge (living)
  13.5000   10.5000        -        -   3.0000       -  West room (bedroom)
   9.3000    6.3000        -        -   3.0000       -  East room (not a bedroom: size, window)
   2.0000         -        -        -        -  2.0000  Closet (storage)
   4.5000         -        -        -        -  4.5000  Balcony (balcony)

Advertisable: 38.5500 m², with 22.7500 m² excluded
Living space: 38.5500 m², storage: 2.0000 m², balconies: 4.5000 m²
Bedrooms: 1
```

The caller reads a *listing*, which is JSON with the agency's `Rules` and the `Home`. Lengths are whole centimeters, and areas are whole square centimeters. This listing has one room of 12 m². [The sample](go/cmd/statement/testdata/attic.json) also has slopes, windows, stairs and doors.

```sh
out/statement <<'END'
{
  "Rules": {"MinHeight": 150, "Bedroom": {"MinArea": 70000}},
  "Home": {"Rooms": [{
    "Name": "Den", "Use": "bedroom", "CeilingHeight": 250,
    "Outline": [{"X": 0, "Y": 0}, {"X": 400, "Y": 0}, {"X": 400, "Y": 300}, {"X": 0, "Y": 300}]
  }]}
}
END
```

A listing has to be valid UTF-8, and to have `Rules`, even if they're `{}`. It may only use `null` for a list, a share, or a bedroom's height, window or access rule, where that means none.

| Exit code | What it means |
|-|-|
| 0 | The statement was printed, and the rooms fit together. |
| 1 | The statement was printed, but its `Check:` lines name measurements that need another look. |
| 2 | There's no statement, usually because the listing was refused. The reason is on standard error. |

## Call it from Go
Once go/lib is built, these commands start a service beside this folder, and add the module to it:

```sh
library=$PWD/go
mkdir ../service && cd ../service
go mod init example.com/service
go mod edit -require floorarea@v0.0.0 -replace floorarea="$library"
```

Save this there as main.go, and run it with `go run .`:

```go
package main

import (
	"fmt"
	"log"

	"floorarea"
)

func main() {
	attic := floorarea.Room{
		Name:          "Attic",
		Use:           floorarea.Bedroom,
		Outline:       floorarea.Rectangle(0, 0, 400, 300),
		CeilingHeight: 250,
		// The roof rises from 50 cm at the west wall to 250 cm, 2 m into the room.
		Slopes: []floorarea.Slope{{Spots: []floorarea.Spot{
			{X: 0, Y: 0, Height: 50}, {X: 0, Y: 300, Height: 50}, {X: 200, Y: 0, Height: 250},
		}}},
	}
	rules := floorarea.Rules{
		MinHeight: 150,
		Bedroom:   floorarea.BedroomRules{MinArea: 70_000, Window: &floorarea.WindowRule{MinPercent: 10}},
	}

	statement, err := floorarea.Measure(floorarea.Home{Rooms: []floorarea.Room{attic}}, rules)
	if err != nil {
		log.Fatal(err)
	}
	if !statement.Fits() {
		log.Fatal("the measurements need another look")
	}
	room := statement.Rooms[0]
	fmt.Println(room.Included, room.Excluded.LowCeiling, room.IsBedroom, room.Shortfalls)
	// Output: 90000 30000 false [window]
}
```

Input that can't be measured, such as an outline that crosses itself, gives an `*InputError`. Otherwise, **check `Fits()` before you publish.** It's false if the statement reports rooms that overlap, a *stray* opening with less than half of its area in the rooms of its story, or a door between distant rooms.

[go/home.go](go/home.go), [go/rules.go](go/rules.go) and [go/statement.go](go/statement.go) describe each field, and a listing uses the same names. [NOTES.md](NOTES.md) has the finer rules.

### Describe the home
- **Outlines** may have any angles. Rooms on one story share a floor plan, so give them the same origin.
- **A slope** is three measured heights, at spots on that same plan. It covers the whole room unless you outline the part that it's over, which is how to describe a dormer or a beam.
- **Spread a slope's spots widely.** It's refused if, on the plan, one is less than 10 cm from the line through the other two.
- **Give a shared roof only to the rooms that it reaches.** However a slope is outlined, it's refused if it's higher than `CeilingHeight` at every corner of its room.
- **An opening** is one outline of open floor, such as a flight of stairs. Openings that touch are the pieces of one *hole*, which is cut if it covers at least `MinOpeningArea`.

### Choose the rules
- **A rule that you leave out isn't applied.** With `Rules{}`, there's no minimum height, every opening is cut, and only living space is advertised. But a `HeightRule` is refused if either of its fields is 0.
- **Low floor may count in part.** With `MinHeight: 100` and `HeightBands: []HeightBand{{Below: 200, Percent: 50}}`, floor from 1 to 2 m high counts at half. What a room then has is its floor *after bands*.
- **Balconies and storage may count at a share of that.** With `BalconyShare: &Share{Percent: 25, MaxPercent: 50}`, a balcony counts at a quarter, or at its own `Percent` of up to half. `StorageShare` does the same for storage. Each line shows the working, from `Usable` through `Bands` and `Percent` to `Included`.
- **A bedroom's** size is judged on `Included` plus `ClosetArea`, and its percentages for height and windows on `Usable`.
- **Closets** count toward that size if you set `CountClosets`. A closet is storage that opens off a bedroom, by a door on the same story that isn't reported. It adds its floor after bands, and stays storage. If it opens off two rooms whose use is bedroom, it counts for neither.

## Limits
- **Some measurements are taken on trust.** Nothing notices a wrong height or window size, a room that's on the wrong story or far from the others, or a slope that's only partly over its room. A balcony whose `CeilingHeight` is 0 or left out is taken as open to the sky.
- **Doors are only checked if you set `MaxWallThickness`.** A line with no width in an outline is then part of its room, and a door may join rooms that only meet at a corner.
- **A misplaced slope can be accepted.** It only has to come down to the ceiling's height at one corner, whether or not it's outlined there, and on an open balcony it needn't at all. Move the Go example's attic to (200, 0) without its spots, and it fits, with 12 m² in place of 9.
- **Close spots magnify a slip.** At 10 cm from the line, a height that's 1 cm off tilts the roof by 10 cm in each meter. With 151 at (100, 10) as its second spot, that attic has 9.45 m².
- **On a plan that's turned,** rounding the corners can part a hole's pieces, so draw them overlapping. It can also cause reports of slivers that overlap, and of doors whose rooms are too far apart.
- **A bedroom is held only to the conditions in the rules.** None of them judges a room's width, the size of the window that opens, the headroom along a route, or the width of a door. So a strip of 0.6 by 12 m meets a minimum of 7 m², a fixed pane and a tiny vent meet `MustOpen`, and a route may lead through a crawl space. A route may also cross an opening, and a room that an opening divides is judged whole.
- **A closet may be of any size,** so long as the bedroom has some included floor of its own. Its headroom is judged only by `MinHeight` and the bands.
- **Numbers are limited.** Points are within 10 km of the origin along each axis, which keeps the arithmetic exact. Heights, a window's sides and a wall's thickness are at most 1 km. There can be up to 99 height bands.
- **Time grows faster than size.** Ten rooms take about 0.1 ms, and a thousand about 0.1 s, but 400 that are drawn on top of each other take 30 s. A ceiling of 1,800 slopes takes 12 s. An outline of 20,000 corners, an opening across 5,000 rooms and 10,000 bedrooms with closets each take seconds, and hundreds of slanted rooms or many-cornered openings can take tens of seconds. Each height band measures every room once more.
- **A call can't be canceled.** So limit the rooms, openings, slopes, corners, doors and bands of a listing that comes from outside.

## What's proved
These hold for every call of the Stet library that returns, so long as the geometry measures outlines correctly.
- **Areas add up.** A room's included and excluded areas add up to its outline's, rounded down. The totals are the sums of the rooms' figures, and those for each kind of space are after bands.
- **The right cuts are chosen.** A room is measured without the rooms that it yields to, the large enough holes, and the floor that's too low. A small opening that touches no other counts as floor.
- **Bands and shares are applied as given,** and each of the two steps rounds down once. A room never includes more than exact arithmetic would give.
- **Bands gain nothing.** Adding them to rules that had none makes no room larger, and no room a bedroom. Their order changes no room's areas, nor whether it's a bedroom.
- **A room is called a bedroom** exactly when that's its use, it has some included floor, and it meets every supplied condition. Its shortfalls name just those that it misses.
- **Closets count as described above,** and never for more than the home's storage. Counting them changes no included or excluded area, and never takes a bedroom away.
- **A route** starts at an entrance, uses only doors that weren't reported, and passes through no barred room. If an access rule allows a route, one is found.
- **Reports are exact.** Every overlap, stray opening and checked door between distant rooms is reported, and nothing else is.
- **Input is refused** exactly when it breaks a condition in [valid_input.stet](valid_input.stet). The two refusals of slopes above don't rest on the geometry.

## What's checked on every call
No cut makes a room larger or leaves it less than nothing, no band's area is negative, the bands fit in the usable floor, and no arithmetic overflows. So no area is negative, and "bands gain nothing" relies on this too.

If a check fails, the Go package returns an error and no statement. Only a bedroom with millions of huge windows is known to cause that, and no test covers it.

## What's only tested
- **The geometry** finds the floor that outlines share, cover or have left after cuts, and whether they touch, are too far apart or cross themselves. "No floor is counted twice" and "low or open floor is never advertised" rest on it. It's compared with cases that were worked by hand, and with separate models on thousands of random homes.
- **The Go package,** `Fits()` included, is compared with a model that counts floor tiles, on 5,000 random homes. Other tests cover its own refusals (an unknown use, a name that isn't UTF-8 and a slope without three spots), calls at the same time, large homes and the small caller.
- **Some things change nothing.** The order of the rooms, the way that an outline is drawn and the way that a hole is divided don't change the figures. The order of the bands changes nothing else in a statement, and counting closets changes no route, no report and no shortfall but size.
- **Holes stay apart** if they're on different stories, and pieces that are too small even together count as floor.
- **The details of an answer** are tested too: that an overlap is reported once, that a route is as short as it can be, which fault a refusal names, and that it gives a name as it came.

## Change it
Start at `measure` in [floor_area.stet](floor_area.stet). Each claim is beside its code, except for the laws in [statement_laws.stet](statement_laws.stet). The geometry is [areas.stet](areas.stet) and geometry/, and the slow models are in tests/. Run these in this folder, to prove the claims and run all of the tests, including Go's:

```sh
stet prove --thorough
stet test --thorough --scripts
```
