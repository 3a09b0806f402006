package floorarea_test

import (
	"fmt"
	"log"

	"floorarea"
)

func ExampleMeasure() {
	attic := floorarea.Room{
		Name:          "Attic",
		Use:           floorarea.Bedroom,
		Outline:       floorarea.Rectangle(0, 0, 400, 300),
		CeilingHeight: 250,
		// The roof rises from 50 cm at the west wall to 250 cm, 2 m into the room.
		Slopes: []floorarea.Slope{{Spots: []floorarea.Spot{
			{X: 0, Y: 0, Height: 50}, {X: 0, Y: 300, Height: 50}, {X: 200, Y: 0, Height: 250},
		}}},
	}
	rules := floorarea.Rules{
		MinHeight: 150,
		Bedroom:   floorarea.BedroomRules{MinArea: 70_000, Window: &floorarea.WindowRule{MinPercent: 10}},
	}

	statement, err := floorarea.Measure(floorarea.Home{Rooms: []floorarea.Room{attic}}, rules)
	if err != nil {
		log.Fatal(err)
	}
	if !statement.Fits() {
		log.Fatal("the measurements need another look")
	}
	room := statement.Rooms[0]
	fmt.Println(room.Included, room.Excluded.LowCeiling, room.IsBedroom, room.Shortfalls)
	// Output: 90000 30000 false [window]
}
