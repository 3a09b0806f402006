package floorarea

import (
	"errors"
	"reflect"
	"strings"
	"sync"
	"testing"
)

func mustMeasure(t *testing.T, home Home, rules Rules) Statement {
	t.Helper()
	statement, err := Measure(home, rules)
	if err != nil {
		t.Fatal(err)
	}
	return statement
}

func expectEqual[T any](t *testing.T, got, want T) {
	t.Helper()
	if !reflect.DeepEqual(got, want) {
		t.Errorf("got %+v, want %+v", got, want)
	}
}

func expectRefusal(t *testing.T, home Home, rules Rules, message string) {
	t.Helper()
	_, err := Measure(home, rules)
	var refusal *InputError
	if !errors.As(err, &refusal) || refusal.Error() != message {
		t.Errorf("got %v, want %s", err, message)
	}
}

func room(name string, use Use, outline []Point) Room {
	return Room{Name: name, Use: use, Outline: outline, CeilingHeight: 250}
}

func TestUses(t *testing.T) {
	var home Home
	for story, use := range []Use{Living, Bedroom, Kitchen, Bathroom, Hall, Storage, Balcony} {
		next := room("Café "+string(use), use, Rectangle(0, 0, 100, 1<<story))
		next.Story = story
		home.Rooms = append(home.Rooms, next)
	}

	statement := mustMeasure(t, home, Rules{IncludeStorage: true})
	expectEqual(t, statement.Totals,
		Totals{Advertisable: 6300, Excluded: 6400, Living: 3100, Storage: 3200, Balcony: 6400, Bedrooms: 1})
	for i, line := range statement.Rooms {
		expectEqual(t, line.Name, home.Rooms[i].Name)
		expectEqual(t, line.Story, i)
		expectEqual(t, line.Use, home.Rooms[i].Use)
		expectEqual(t, line.Area, 100<<i)
		expectEqual(t, line.Included+line.Excluded.Total(), line.Area)
	}
	expectEqual(t, mustMeasure(t, home, Rules{IncludeBalconies: true}).Totals.Advertisable, 9500)
}

func TestOverlap(t *testing.T) {
	statement := mustMeasure(t, Home{Rooms: []Room{
		room("Lounge", Living, Rectangle(0, 0, 500, 400)),
		room("Kitchen", Kitchen, Rectangle(490, 0, 200, 300)),
	}}, Rules{})
	expectEqual(t, statement.Fits(), false)
	expectEqual(t, statement.Overlaps, []Overlap{{Room: "Lounge", YieldsTo: "Kitchen", Area: 3000}})
	expectEqual(t, statement.Rooms[0].Excluded, Exclusions{Overlap: 3000})
	expectEqual(t, statement.Totals.Advertisable, 257_000)
}

// Names are compared byte by byte, so capitals come first, and digits aren't read as numbers.
func TestNamesSettleATieBetweenEqualRooms(t *testing.T) {
	for keeper, yielder := range map[string]string{"Zen room": "attic", "Room 10": "Room 2"} {
		a, b := room(keeper, Living, Rectangle(0, 0, 400, 300)), room(yielder, Living, Rectangle(0, 0, 400, 300))
		for _, rooms := range [][]Room{{a, b}, {b, a}} {
			statement := mustMeasure(t, Home{Rooms: rooms}, Rules{})
			included := map[string]int{}
			for _, line := range statement.Rooms {
				included[line.Name] = line.Included
			}
			expectEqual(t, included, map[string]int{keeper: 120_000, yielder: 0})
			expectEqual(t, statement.Overlaps, []Overlap{{Room: yielder, YieldsTo: keeper, Area: 120_000}})
		}
	}
}

func TestOpenings(t *testing.T) {
	statement := mustMeasure(t, Home{
		Rooms: []Room{room("Landing", Hall, Rectangle(0, 0, 500, 400))},
		Openings: []Opening{
			{Name: "Stairs", Outline: Rectangle(0, 0, 250, 90)},
			{Name: "Hatch", Outline: Rectangle(300, 300, 60, 60)},
			{Name: "Cellar steps", Story: -1, Outline: Rectangle(0, 0, 250, 90)},
		},
	}, Rules{MinOpeningArea: 10_000})
	expectEqual(t, statement.Rooms[0].Excluded, Exclusions{Opening: 22_500})
	expectEqual(t, statement.StrayOpenings, []string{"Cellar steps"})
	expectEqual(t, statement.Fits(), false)
}

func TestCeilings(t *testing.T) {
	attic := room("Attic", Living, Rectangle(0, 0, 600, 400))
	attic.Slopes = []Slope{
		{Spots: []Spot{{0, 0, 50}, {0, 400, 50}, {300, 0, 350}}},
		{Spots: []Spot{{600, 0, 50}, {600, 400, 50}, {300, 0, 350}}, Over: Rectangle(300, 0, 300, 100)},
	}
	terrace := Room{Name: "Terrace", Use: Balcony, Outline: Rectangle(0, 430, 200, 100)}
	statement := mustMeasure(t, Home{Rooms: []Room{attic, terrace}}, Rules{MinHeight: 150})
	expectEqual(t, statement.Rooms[0].Excluded, Exclusions{LowCeiling: 50_000})
	expectEqual(t, statement.Rooms[1].Excluded, Exclusions{ByUse: 20_000})
}

func TestALineWithEveryKindOfCut(t *testing.T) {
	attic := room("Attic", Bedroom, Rectangle(0, 0, 600, 400))
	attic.Slopes = []Slope{{Spots: []Spot{{0, 0, 50}, {0, 400, 50}, {300, 0, 350}}}}
	line := mustMeasure(t, Home{
		Rooms:    []Room{attic, room("Closet", Storage, Rectangle(500, 0, 100, 60))},
		Openings: []Opening{{Name: "Stairs", Outline: Rectangle(300, 300, 200, 100)}},
	}, Rules{MinHeight: 150, Bedroom: BedroomRules{Height: &HeightRule{Height: 230, MinPercent: 50}}}).Rooms[0]
	expectEqual(t, line, RoomStatement{
		Name: "Attic", Use: Bedroom, Area: 240_000, Usable: 174_000, Percent: 100, Included: 174_000,
		TallArea: 142_000, IsBedroom: true,
		Excluded: Exclusions{Overlap: 6000, Opening: 20_000, LowCeiling: 40_000},
	})
	expectEqual(t, line.Excluded.Total(), 66_000)
}

func TestBedroomConditions(t *testing.T) {
	bed := room("Bed", Bedroom, Rectangle(0, 0, 300, 300))
	bed.Windows = []Window{{Width: 90, Height: 100}}
	for _, c := range []struct {
		rules BedroomRules
		want  []Shortfall
	}{
		{BedroomRules{MinArea: 90_000, Height: &HeightRule{250, 100}, Window: &WindowRule{9000, 10, false}}, nil},
		{BedroomRules{MinArea: 90_001}, []Shortfall{ShortOfSize}},
		{BedroomRules{Height: &HeightRule{Height: 251, MinPercent: 1}}, []Shortfall{ShortOfHeight}},
		{BedroomRules{Window: &WindowRule{MinArea: 9001}}, []Shortfall{ShortOfWindow}},
		{BedroomRules{Window: &WindowRule{MinPercent: 11}}, []Shortfall{ShortOfWindow}},
		{BedroomRules{Window: &WindowRule{MustOpen: true}}, []Shortfall{ShortOfWindow}},
	} {
		line := mustMeasure(t, Home{Rooms: []Room{bed}}, Rules{Bedroom: c.rules}).Rooms[0]
		expectEqual(t, line.Shortfalls, c.want)
		expectEqual(t, line.IsBedroom, c.want == nil)
	}
}

func TestAHeightRuleNeedsAHeight(t *testing.T) {
	home := Home{Rooms: []Room{{Name: "Loft", Use: Bedroom, Outline: Rectangle(0, 0, 400, 300), CeilingHeight: 160}}}
	rule := &HeightRule{MinPercent: 50}
	rules := Rules{Bedroom: BedroomRules{Height: rule}}
	_, err := Measure(home, rules)
	expectEqual[error](t, err, &InputError{Subject: "the bedroom height rule", Reason: "has no height"})

	rule.Height = 1
	expectEqual(t, mustMeasure(t, home, rules).Rooms[0].IsBedroom, true)
	rule.Height = 220
	expectEqual(t, mustMeasure(t, home, rules).Rooms[0].Shortfalls, []Shortfall{ShortOfHeight})
}

// The rooms are in a row, with walls that are 10 cm thick.
func railroadFlat() Home {
	hall := room("Hall", Hall, Rectangle(0, 0, 100, 300))
	hall.HasEntrance = true
	return Home{
		Rooms: []Room{
			hall,
			room("Front", Bedroom, Rectangle(110, 0, 300, 300)),
			room("Back", Bedroom, Rectangle(420, 0, 300, 300)),
		},
		Doors: []Door{{"Hall", "Front"}, {"Front", "Back"}},
	}
}

func TestAccess(t *testing.T) {
	rules := Rules{Bedroom: BedroomRules{Access: &AccessRule{NeverThrough: []Use{Bedroom}}}}
	statement := mustMeasure(t, railroadFlat(), rules)
	expectEqual(t, statement.Totals.Bedrooms, 1)
	expectEqual(t, statement.Rooms[1].Route, []string{"Hall", "Front"})
	expectEqual(t, statement.Rooms[2].Shortfalls, []Shortfall{ShortOfAccess})
}

func TestEveryBarredUseIsApplied(t *testing.T) {
	home := railroadFlat()
	rule := &AccessRule{NeverThrough: []Use{Bedroom, Bathroom, Storage}}
	for use, isAllowed := range map[Use]bool{Bedroom: false, Bathroom: false, Storage: false, Kitchen: true} {
		home.Rooms[1].Use = use
		back := mustMeasure(t, home, Rules{Bedroom: BedroomRules{Access: rule}}).Rooms[2]
		expectEqual(t, back.IsBedroom, isAllowed)
	}
}

func TestStrayDoor(t *testing.T) {
	home := railroadFlat()
	home.Doors = append(home.Doors, Door{"Hall", "Back"})
	expectEqual(t, mustMeasure(t, home, Rules{}).Fits(), true)

	statement := mustMeasure(t, home, Rules{MaxWallThickness: 10})
	expectEqual(t, statement.StrayDoors, []Door{{"Hall", "Back"}})
	expectEqual(t, statement.Fits(), false)
}

func TestRefusals(t *testing.T) {
	square := Rectangle(0, 0, 300, 300)
	for message, rooms := range map[string][]Room{
		`the home has no rooms`:                           nil,
		`room 1 has no name`:                              {room("", Living, square)},
		`room "Den" has the unknown use ""`:               {room("Den", "", square)},
		`the name "\xff" isn't valid UTF-8`:               {room("\xff", Living, square)},
		`room "Den" has an outline that encloses nothing`: {room("Den", Living, nil)},
		`room "Den" has no ceiling height`:                {{Name: "Den", Use: Living, Outline: square}},

		`room "Den" has a height that's negative or over 1 km`: {{
			Name: "Den", Use: Balcony, Outline: square, CeilingHeight: -1,
		}},
		`room "Den" has a share that the rules don't allow`: {{
			Name: "Den", Use: Balcony, Outline: square, Percent: 50,
		}},
		`room "Den" has a slope that doesn't have three spots`: {{
			Name: "Den", Use: Living, Outline: square, CeilingHeight: 250,
			Slopes: []Slope{{Spots: []Spot{{0, 300, 50}, {200, 0, 250}}}},
		}},
	} {
		expectRefusal(t, Home{Rooms: rooms}, Rules{}, message)
	}
}

func TestARefusalKeepsTheQuotesInAName(t *testing.T) {
	den := room(`Kid's "den"`, "study", Rectangle(0, 0, 300, 300))
	_, err := Measure(Home{Rooms: []Room{den}}, Rules{})
	expectEqual[error](t, err, &InputError{`room "Kid's "den""`, `has the unknown use "study"`})

	den.Use, den.Slopes = Living, []Slope{{Spots: []Spot{{0, 300, 50}, {200, 0, 250}}}}
	_, err = Measure(Home{Rooms: []Room{den}}, Rules{})
	expectEqual[error](t, err, &InputError{`room "Kid's "den""`, "has a slope that doesn't have three spots"})
}

// These are all of the refusals that name a room, an opening or a door, wherever they're worded.
func TestEveryRefusalKeepsTheName(t *testing.T) {
	square := Rectangle(0, 0, 300, 300)
	for _, name := range []string{"Den", `"den"`, `a\b`, "洋室\u30001", "a\u00a0b", "a\u200cb", "a\nb", "a\x00b", " %s {a} "} {
		expectKept := func(home Home, subject, reason string) {
			t.Helper()
			_, err := Measure(home, Rules{})
			expectEqual[error](t, err, &InputError{strings.ReplaceAll(subject, "~", name), reason})
		}
		roof := func(last ...Spot) func(*Room) {
			return func(r *Room) { r.Slopes = []Slope{{Spots: append([]Spot{{0, 0, 300}, {0, 300, 300}}, last...)}} }
		}

		den := room(name, Living, square)
		for reason, spoil := range map[string]func(*Room){
			`has the unknown use "study"`:                       func(r *Room) { r.Use = "study" },
			"has a point more than 10 km from the origin":       func(r *Room) { r.Outline = []Point{{0, 1_000_001}} },
			"has an outline that crosses itself":                func(r *Room) { r.Outline = []Point{{0, 0}, {9, 9}, {9, 0}, {0, 9}} },
			"has an outline that encloses nothing":              func(r *Room) { r.Outline = nil },
			"has no ceiling height":                             func(r *Room) { r.CeilingHeight = 0 },
			"has a window whose sides aren't from 1 cm to 1 km": func(r *Room) { r.Windows = []Window{{}} },
			"has a share that the rules don't allow":            func(r *Room) { r.Percent = 1 },

			"has a slope that doesn't have three spots":          roof(),
			"has a height that's negative or over 1 km":          roof(Spot{200, 0, -1}),
			"has a slope whose three spots are in a line":        roof(Spot{0, 9, 300}),
			"has a slope whose three spots are nearly in a line": roof(Spot{9, 0, 300}),
			"has a slope that's wholly above its ceiling":        roof(Spot{200, 0, 300}),
			"has a slope that's over none of its floor": func(r *Room) {
				roof(Spot{200, 0, 50})(r)
				r.Slopes[0].Over = Rectangle(300, 0, 9, 9)
			},
		} {
			spoiled := den
			spoil(&spoiled)
			expectKept(Home{Rooms: []Room{spoiled}}, `room "~"`, reason)
		}

		expectKept(Home{Rooms: []Room{den, den}}, `room "~"`, "has the same name as another room")
		expectKept(Home{Rooms: []Room{den}, Openings: []Opening{{Name: name}}},
			`opening "~"`, "has an outline that encloses nothing")
		expectKept(Home{Rooms: []Room{den}, Doors: []Door{{name, name}}},
			`the door from "~" to "~"`, "has the same room on both sides")
		expectKept(Home{Rooms: []Room{den}, Doors: []Door{{name, name + "2"}}},
			`the door from "~" to "~2"`, "names a room that the home doesn't have")
	}
}

// A bad rule mustn't be dropped on its way to the library, since that would let more through.
func TestBadRules(t *testing.T) {
	for message, rules := range map[string]Rules{
		`the headroom rule has a height that's negative or over 1 km`: {MinHeight: -1},
		`the maximum wall thickness is negative or over 1 km`:         {MaxWallThickness: -1},
		`the minimum opening area is negative`:                        {MinOpeningArea: -1},

		`height band 2 isn't above the minimum height`: {MinHeight: 100, HeightBands: []HeightBand{{200, 50}, {100, 25}}},
		`height band 1 isn't above the minimum height`: {HeightBands: []HeightBand{{}}},

		`the storage share has a percentage that's out of range`:   {StorageShare: &Share{}},
		`the balcony share is given for floor that counts in full`: {BalconyShare: &Share{Percent: 25}, IncludeBalconies: true},
	} {
		expectRefusal(t, railroadFlat(), rules, message)
	}
	for message, rules := range map[string]BedroomRules{
		`the minimum bedroom area is negative`:                         {MinArea: -1},
		`the bedroom height rule has a percentage that's out of range`: {Height: &HeightRule{}},
		`the bedroom window rule has a percentage that's out of range`: {Window: &WindowRule{MinPercent: 101}},
		`the minimum window area is negative`:                          {Window: &WindowRule{MinArea: -1}},
		`the bedroom access rule has the unknown use "bath"`:           {Access: &AccessRule{[]Use{Bedroom, "bath"}}},
	} {
		expectRefusal(t, railroadFlat(), Rules{Bedroom: rules}, message)
	}
}

// The roof rises from 50 cm at the west wall to 250 cm, 2 m into the room.
func atticHome() Home {
	attic := room("Attic", Bedroom, Rectangle(0, 0, 400, 300))
	attic.Slopes = []Slope{{Spots: []Spot{{0, 0, 50}, {0, 300, 50}, {200, 0, 250}}}}
	return Home{Rooms: []Room{attic}}
}

func TestAShareWithANegativeMaximum(t *testing.T) {
	share := &Share{Percent: 25, MaxPercent: -1}
	expectRefusal(t, atticHome(), Rules{MinHeight: 150, StorageShare: share}, "the storage share has a percentage that's out of range")
	expectRefusal(t, atticHome(), Rules{MinHeight: 150, BalconyShare: share}, "the balcony share has a percentage that's out of range")
}

func TestTheFirstSlopeWithAFaultIsNamed(t *testing.T) {
	home, rules := atticHome(), Rules{MinHeight: 150}
	roof := home.Rooms[0].Slopes[0]
	tooHigh := Slope{Spots: []Spot{{0, 0, 251}, {0, 300, 251}, {200, 0, 251}}}
	inLine := Slope{Spots: []Spot{{0, 0, 50}, {100, 0, 150}, {200, 0, 250}}}

	home.Rooms[0].Slopes = []Slope{roof, tooHigh, inLine}
	expectRefusal(t, home, rules, `room "Attic" has a slope that's wholly above its ceiling`)
	home.Rooms[0].Slopes = []Slope{roof, inLine, tooHigh}
	expectRefusal(t, home, rules, `room "Attic" has a slope whose three spots are in a line`)
}

func TestTheHomeIsCheckedThenTheRulesThenARoomsOwnPercent(t *testing.T) {
	home, rules := atticHome(), Rules{MinHeight: -1}
	attic := &home.Rooms[0]
	attic.Outline, attic.Percent = Rectangle(500, 0, 400, 300), 50
	expectRefusal(t, home, rules, `room "Attic" has a slope that's wholly above its ceiling`)
	attic.Outline = Rectangle(0, 0, 400, 300)
	expectRefusal(t, home, rules, "the headroom rule has a height that's negative or over 1 km")
	rules.MinHeight = 150
	expectRefusal(t, home, rules, `room "Attic" has a share that the rules don't allow`)
}

func TestCallsAtTheSameTime(t *testing.T) {
	var group sync.WaitGroup
	for width := range 16 {
		group.Add(1)
		go func() {
			defer group.Done()
			home := Home{Rooms: []Room{room("Den", Living, Rectangle(0, 0, width, 100))}}
			for range 200 {
				statement, err := Measure(home, Rules{})
				expectEqual(t, err != nil, width == 0)
				expectEqual(t, statement.Totals.Advertisable, width*100)
			}
		}()
	}
	group.Wait()
}

func TestADistantClosetOnlyCountsIfDoorsAreTakenOnTrust(t *testing.T) {
	home := Home{
		Rooms: []Room{
			room("Bed", Bedroom, Rectangle(0, 0, 200, 300)),
			room("Wardrobe", Storage, Rectangle(241, 0, 60, 200)),
		},
		Doors: []Door{{"Bed", "Wardrobe"}},
	}
	for thickness, want := range map[int]int{40: 0, 0: 12_000} {
		rules := Rules{MaxWallThickness: thickness, Bedroom: BedroomRules{MinArea: 70_000, CountClosets: true}}
		line := mustMeasure(t, home, rules).Rooms[0]
		expectEqual(t, line.ClosetArea, want)
		expectEqual(t, line.IsBedroom, want > 0)
	}
}
