# Listing Floor Area Statement

A library for Go, written in Stet, that works out a home's advertisable area under an agency's measuring rules. It checks that the rooms fit together, cuts away low and open floor, keeps storage and balconies apart from living space, and says which rooms are bedrooms. It keeps nothing and reads no files.

## Try it
You need Go 1.24 or later, with cgo and a C compiler.

```sh
stet release floor_area.stet --lib c -o go/lib
cd go
go run ./cmd/statement < cmd/statement/testdata/attic.json
```
```
  Area m²  Included  Overlap  Opening  Too low  By use  Room
  32.0000   21.7500        -   2.2500   8.0000       -  Lounge (living)
  13.5000   10.5000        -        -   3.0000       -  West room (bedroom)
   9.3000    6.3000        -        -   3.0000       -  East room (not a bedroom: size, window)
   2.0000         -        -        -        -  2.0000  Closet (storage)
   4.5000         -        -        -        -  4.5000  Balcony (balcony)

Advertisable: 38.5500 m², with 22.7500 m² excluded
Living space: 38.5500 m², storage: 2.0000 m², balconies: 4.5000 m²
Bedrooms: 1
```

## Call it
Build go/lib as above, and add the module to your service, where DIR is this folder:

```sh
go mod edit -require floorarea@v0.0.0 -replace floorarea=DIR/go
```

Then `import "floorarea"`. Lengths are whole centimeters, and areas are whole square centimeters.

```go
attic := floorarea.Room{
	Name:          "Attic",
	Use:           floorarea.Bedroom,
	Outline:       floorarea.Rectangle(0, 0, 400, 300),
	CeilingHeight: 250,
	// The roof rises from 50 cm at the west wall to 250 cm, 2 m into the room.
	Slopes: []floorarea.Slope{{Spots: []floorarea.Spot{
		{X: 0, Y: 0, Height: 50}, {X: 0, Y: 300, Height: 50}, {X: 200, Y: 0, Height: 250},
	}}},
}
rules := floorarea.Rules{
	MinHeight: 150,
	Bedroom:   floorarea.BedroomRules{MinArea: 70_000, Window: &floorarea.WindowRule{MinPercent: 10}},
}

statement, err := floorarea.Measure(floorarea.Home{Rooms: []floorarea.Room{attic}}, rules)
if err != nil {
	log.Fatal(err)
}
if !statement.Fits() {
	log.Fatal("the measurements need another look")
}
room := statement.Rooms[0]
fmt.Println(room.Included, room.Excluded.LowCeiling, room.IsBedroom, room.Shortfalls)
// Output: 90000 30000 false [window]
```

[go/home.go](go/home.go), [go/rules.go](go/rules.go) and [go/statement.go](go/statement.go) describe each field.

- **Outlines** may have any angles. Rooms on one story share a floor plan, so give them the same origin.
- **A slope** is three measured heights. It covers the whole room unless you outline the part that it's over, which is how to describe a dormer or a beam.
- **A rule that you leave out isn't applied.** With `Rules{}`, there's no minimum height, every opening is cut, and only living space is advertised.
- **Check `Fits()` before you publish.** Overlapping rooms, an opening that's in no room and a door between distant rooms are reported beside the figures. Input that can't be measured, such as an outline that crosses itself, gives an `*InputError`.
- **Limits.** Points are within 10 km of the origin along each axis, and heights are at most 1 km, which keeps the arithmetic exact. Ten rooms take about 0.2 ms, and a thousand about 0.1 s. Time grows faster than size (one outline of 20,000 corners takes 20 s) and a call can't be canceled, so limit the size of a listing that comes from outside.

[NOTES.md](NOTES.md) has the decisions that the spec left open.

## What's proved
These hold for every statement that the Stet library returns.
- Each room's included and excluded areas add up to its area, and none is negative. The totals are the sums of the rooms' figures. (That no cut makes a room larger, which the signs rely on, is checked on every call.)
- Storage and balconies are only advertised if the rules say so. Nothing is advertised in a room whose `CeilingHeight` is under the minimum height.
- A room is called a bedroom exactly when that's its use, it has some included floor, and it meets every supplied condition for size, height, window and access. That's judged on the areas in its line, and working those out is only tested.
- A room's route starts at an entrance, uses the home's doors, and passes through no room that the access rule bars. It uses no door that was reported. If such a route exists, one is found.
- Of two rooms with different names, exactly one has the first right to any floor that they share. Finding that floor and cutting it from the other is only tested.

## What's only tested
- **The areas themselves,** including that every overlap is reported, that no floor is counted twice, and that openings and low floor are cut. They're worked out in exact fractions, and compared with a separate clipping model on 1,800 random homes, and with cases that were worked by hand.
- That the order of the rooms, and the way that an outline is drawn, don't change the figures.
- Which input is refused, which openings and doors are reported, and which shortfalls are named.
- The Go package and the caller, including calls at the same time, large homes and extreme numbers. test/hosts.sh runs those tests. A panic in the library becomes an error in Go.
