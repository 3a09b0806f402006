# Listing Floor Area Statement

A library for Go, written in Stet, that works out a home's advertisable area under an agency's measuring rules. It checks that the rooms fit together, cuts away low and open floor, keeps storage and balconies apart from living space, counts floor in part where the rules say so, and says which rooms are bedrooms. It keeps nothing and reads no files.

## Try it
You need Go 1.24 or later, with cgo and a C compiler.

```sh
stet release floor_area.stet --lib c -o go/lib
cd go
go run ./cmd/statement < cmd/statement/testdata/attic.json
```
```
  Area m²  Included  Overlap  Opening  Too low  By use  Room
  32.0000   21.7500        -   2.2500   8.0000       -  Lounge (living)
  13.5000   10.5000        -        -   3.0000       -  West room (bedroom)
   9.3000    6.3000        -        -   3.0000       -  East room (not a bedroom: size, window)
   2.0000         -        -        -        -  2.0000  Closet (storage)
   4.5000         -        -        -        -  4.5000  Balcony (balcony)

Advertisable: 38.5500 m², with 22.7500 m² excluded
Living space: 38.5500 m², storage: 2.0000 m², balconies: 4.5000 m²
Bedrooms: 1
```

This small caller refuses a listing that isn't valid UTF-8 or has no `Rules`. It only takes `null` for a list, a share, or a bedroom's height, window or access rule, where that means none.

## Call it
Build go/lib as above, and add the module to your service, where DIR is this folder:

```sh
go mod edit -require floorarea@v0.0.0 -replace floorarea=DIR/go
```

Then `import "floorarea"`. Lengths are whole centimeters, and areas are whole square centimeters.

```go
attic := floorarea.Room{
	Name:          "Attic",
	Use:           floorarea.Bedroom,
	Outline:       floorarea.Rectangle(0, 0, 400, 300),
	CeilingHeight: 250,
	// The roof rises from 50 cm at the west wall to 250 cm, 2 m into the room.
	Slopes: []floorarea.Slope{{Spots: []floorarea.Spot{
		{X: 0, Y: 0, Height: 50}, {X: 0, Y: 300, Height: 50}, {X: 200, Y: 0, Height: 250},
	}}},
}
rules := floorarea.Rules{
	MinHeight: 150,
	Bedroom:   floorarea.BedroomRules{MinArea: 70_000, Window: &floorarea.WindowRule{MinPercent: 10}},
}

statement, err := floorarea.Measure(floorarea.Home{Rooms: []floorarea.Room{attic}}, rules)
if err != nil {
	log.Fatal(err)
}
if !statement.Fits() {
	log.Fatal("the measurements need another look")
}
room := statement.Rooms[0]
fmt.Println(room.Included, room.Excluded.LowCeiling, room.IsBedroom, room.Shortfalls)
// Output: 90000 30000 false [window]
```

[go/home.go](go/home.go), [go/rules.go](go/rules.go) and [go/statement.go](go/statement.go) describe each field.

- **Outlines** may have any angles. Rooms on one story share a floor plan, so give them the same origin.
- **A slope** is three measured heights, at places on that same plan. It covers the whole room unless you outline the part that it's over, which is how to describe a dormer or a beam. Two kinds of slope are refused, though neither refusal catches every slip:
  - **One that's higher than `CeilingHeight` at every corner of its room,** however it's outlined. So give a shared roof only to the rooms that it reaches. A misplaced slope is still accepted if it comes down to that height at even one corner, whether or not it's outlined there, or if its room is a balcony that's open to the sky. Move the attic above to (200, 0) without its spots, and it fits, with 12 m² for 9.
  - **One with a spot that's less than 10 cm from the line through the other two,** on the plan. At 10 cm, a height that's 1 cm off still tilts the roof by 10 cm in each meter, so spread the spots as widely as you can. With 151 at (100, 10) as its second spot, that attic has 9.45 m². A height that's simply wrong isn't noticed.
- **An opening** may be drawn in pieces, such as the two flights of a staircase. Pieces that touch are one hole.
- **On a plan that's turned,** rounding the corners can part a hole's pieces, so draw them overlapping. It can also cause reports of slivers that overlap, and of doors whose rooms are too far apart.
- **A rule that you leave out isn't applied.** With `Rules{}`, there's no minimum height, every opening is cut, and only living space is advertised. But a `HeightRule` needs both of its fields, and is refused if either is 0.
- **Floor may count in part.** With `MinHeight: 100` and `HeightBands: []HeightBand{{Below: 200, Percent: 50}}`, floor from 1 to 2 m high counts at half. With `BalconyShare: &Share{Percent: 25, MaxPercent: 50}`, a balcony counts at a quarter, or at its own `Percent` of up to half. `StorageShare` does the same for storage. Each line shows the working, from `Usable` through `Bands` and `Percent` to `Included`. A bedroom's size is judged on `Included`, and its percentages for height and windows on `Usable`.
- **Closets may count toward a bedroom's size.** With `CountClosets` in the bedroom rules, size is judged on `Included` plus `ClosetArea`. That's the floor of the storage rooms that open off the bedroom, by a door on the same story that isn't reported. It's taken after cuts and bands and before any share, and it stays storage. Storage that opens off two rooms whose use is bedroom counts for neither, since no floor is counted twice. A closet may be of any size, but the bedroom needs some included floor of its own. A closet's headroom is judged only by `MinHeight` and the bands.
- **Check `Fits()` before you publish.** Overlapping rooms, an opening with less than half of its area in the rooms of its story, and a door between distant rooms are reported beside the figures. Doors are only checked if you set `MaxWallThickness`, and a line with no width in an outline is then part of its room. `Fits()` doesn't notice a room that's on the wrong story or far from the others, or a slope that's only partly over its room. Input that can't be measured, such as an outline that crosses itself, gives an `*InputError`.
- **A bedroom is held only to the conditions in the rules.** None of them judges a room's width, the size of the window that opens, the headroom along a route, or the width of a door. So a strip of 0.6 by 12 m meets a minimum of 7 m², a fixed pane and a tiny vent meet `MustOpen`, and a route may lead through a crawl space, or by a door between rooms that only meet at a corner. A route may also cross an opening, as stairs do, and a room that an opening divides is judged whole. A window's size is taken on trust.
- **Limits.** Points are within 10 km of the origin along each axis, and heights are at most 1 km, which keeps the arithmetic exact. Ten rooms take about 0.1 ms, and a thousand about 0.1 s. Time grows faster than size, above all if rooms overlap: 100 rooms that are drawn on top of each other take 0.5 s, and 400 take 30 s. A ceiling of 1,800 slopes takes 12 s, and one opening across 5,000 rooms 4 s. One outline of 20,000 corners takes 4 s, and several times that if anything is cut from it. Each height band measures every room once more, which can add about half to the time. There can be 99, and the 100 stacked rooms then take 9 s. 10,000 bedrooms with a closet each take 4 s, or 5 s with `CountClosets`. Hundreds of slanted rooms or many-cornered openings can take tens of seconds. A call can't be canceled, so limit the rooms, openings, slopes, corners, doors and bands of a listing that comes from outside.

[NOTES.md](NOTES.md) has the decisions that the spec left open.

## What's proved
These hold for every call of the Stet library that returns. The geometry and the Go package, `Fits()` included, are only tested. The geometry is the code that measures outlines: how much floor they share, cover or have left after a cut, and whether they touch or are too far apart. The rules below take its answers as right. It's given only outlines and heights.
- **Areas add up.** A room's area is its outline's, by the shoelace formula, rounded down. Its included and excluded areas add up to that, and none is negative. The totals are the sums of the rooms' figures, and those for each kind of space are after bands and before shares.
- **Overlaps are reported and cut.** If two rooms on one story share floor, exactly one is reported as yielding, and the whole outline of the room that keeps the floor is cut from it. That holds for every use and story. Nothing else is reported as an overlap, and no floor is excluded as one without a report.
- **The right cuts are chosen.** A room is measured without the rooms that it yields to, the large enough holes that lie in it, and the floor that's too low under any of its slopes. That the geometry makes each of those cuts, and rounds down, is only tested.
- **Holes.** An opening of at least `MinOpeningArea` is cut, and so is any opening that touches one that's cut. Small pieces that touch are cut if together they cover that minimum. A small opening that touches no other counts as floor. It's only tested that pieces which are too small even together count as floor, and that openings on different stories are never joined.
- **Bands.** A room lists just the bands that it has floor in, lowest first. A band's area is the floor that reaches its lower height, less that which reaches its upper one. The areas are added up at their percentages, and rounded down once.
- **Nothing is gained by rounding or by bands** ([proved.stet](proved.stet)). So long as the geometry overstates no area, a room includes no more than exact arithmetic would give. Adding bands to rules that had none, with the same `MinHeight`, makes no room larger, and no room a bedroom. Their order changes no room's areas or bands, nor whether it's a bedroom.
- **Uses and flat ceilings.** Storage and balconies are only advertised if the rules say so. A room includes its share of what's left after the bands, rounded down. Nothing is advertised in a room whose `CeilingHeight` is under `MinHeight`. But a balcony whose `CeilingHeight` is 0 or left out is open to the sky, so it can be advertised.
- **Bedrooms.** A room is called a bedroom exactly when that's its use, it has some included floor, and it meets every supplied condition for size, height, window and access. If it misses some, its shortfalls name just those. A room whose `CeilingHeight` is under a height rule's `Height` is never called one.
- **Closets.** Under `CountClosets`, a would-be bedroom's `ClosetArea` is the floor of the storage rooms that open off it and off no other bedroom, each counted once. The door has to be on one story, and not reported. Every other `ClosetArea` is 0. The closet areas never add up to more than the home's storage. Counting closets changes no room's included or excluded areas, and never takes a bedroom away.
- **Routes.** Under an access rule, a room's route starts at an entrance, uses the home's doors, and passes through no room that the rule bars. It uses no door that was reported. If such a route exists, one is found.
- **Openings and doors.** An opening is reported exactly when the rooms of its story cover less than half of it, so one that lies in no room always is. The reports are in the listing's order. A door is reported exactly when the rules give a wall thickness, and its rooms are on one story and too far apart. So a door between stories never is, wherever its rooms are.
- **Slopes.** No statement rests on a slope whose plane is higher than its room's ceiling at every corner, or that has a spot less than 10 cm from the line through the other two. Both are judged exactly, and don't rest on the geometry that's only tested.
- **Refusals.** Input is refused exactly when it breaks a condition in [valid_input.stet](valid_input.stet), as a height rule with no height does. The Go package also refuses an unknown use, a name that isn't UTF-8 and a slope without three spots, which is only tested.

## What's checked on every call
- That no cut makes a room larger or leaves it less than nothing, that no band's area is negative, and that the bands fit in the usable floor. "None is negative" and "makes no room larger" rely on these.
- That no arithmetic overflows.

If either check fails, the call stops, and the Go package returns an error and no statement. The only input that's known to cause it is a bedroom with millions of huge windows, whose total area overflows. No test covers that error.

## What's only tested
- **The geometry.** That's the area that outlines share or cover and the area that's left after cuts ([areas.stet](areas.stet)), whether rooms cover half of an opening, whether two rooms are within a wall's thickness, whether two openings touch, whether an outline crosses itself, and whether a slope is over its room. "No floor is counted twice" and "low or open floor is never advertised" rest on these, and on two outlines sharing floor whichever is given first. The areas are worked out in exact fractions, and compared with cases that were worked by hand, and with a separate clipping model on 1,800 random homes. Those have every use, basements, open balconies, bands and shares. Doors, routes, closets and bedrooms are compared with a plain model on 2,700 more.
- That the order of the rooms, the way that an outline is drawn and the way that a hole is divided don't change the figures.
- That the order of the bands changes nothing else in a statement, and that counting closets changes no route, no report and no shortfall but size.
- That an overlap is reported only once, that a route is as short as it can be, which fault a refusal names, and that it gives a name as it came.
- **The Go package and the caller.** Every field of a statement, `Fits` and `Exclusions.Total` are compared with a model in Go that counts floor tiles, on 5,000 random homes of rectangular rooms. Other tests cover refusals, reading a listing, the printed table, a service that vendors the package, calls at the same time, large homes and extreme numbers. test/hosts.sh runs them.
