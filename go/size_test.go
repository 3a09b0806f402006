package floorarea

import (
	"errors"
	"fmt"
	"math"
	"math/rand"
	"regexp"
	"testing"
)

var strictRules = Rules{
	MinHeight:        150,
	MaxWallThickness: 40,
	Bedroom: BedroomRules{
		MinArea: 50_000,
		Height:  &HeightRule{Height: 220, MinPercent: 50},
		Window:  &WindowRule{MinPercent: 10},
		Access:  &AccessRule{},
	},
}

// rowOfBedrooms are under one roof, each with 75,000 cm² to include and a door to the one before.
func rowOfBedrooms(count int) Home {
	var home Home
	for i := range count {
		next := room(fmt.Sprint("Room ", i), Bedroom, Rectangle(i*310, 0, 300, 350))
		next.Slopes = []Slope{{Spots: []Spot{{0, 0, 50}, {100, 0, 50}, {0, 200, 250}}}}
		next.Windows = []Window{{Width: 100, Height: 100}}
		next.HasEntrance = i == 0
		home.Rooms = append(home.Rooms, next)
		if i > 0 {
			home.Doors = append(home.Doors, Door{home.Rooms[i-1].Name, next.Name})
		}
	}
	return home
}

func circle(x, y int, radius float64, corners int) (outline []Point) {
	for i := range corners {
		sin, cos := math.Sincos(2 * math.Pi * float64(i) / float64(corners))
		outline = append(outline, Point{x + int(math.Round(radius*cos)), y + int(math.Round(radius*sin))})
	}
	return outline
}

func TestAThousandRooms(t *testing.T) {
	totals := mustMeasure(t, rowOfBedrooms(1000), strictRules).Totals
	expectEqual(t, totals.Advertisable, 1000*75_000)
	expectEqual(t, totals.Bedrooms, 1000)
}

func TestAThousandClosets(t *testing.T) {
	home, rules := rowOfBedrooms(1000), strictRules
	for i, bedroom := range home.Rooms {
		closet := room(fmt.Sprint("Closet ", i), Storage, Rectangle(i*310, 360, 200, 60))
		home.Rooms = append(home.Rooms, closet)
		home.Doors = append(home.Doors, Door{bedroom.Name, closet.Name})
	}
	rules.Bedroom.MinArea, rules.Bedroom.CountClosets = 75_000+12_000, true
	expectEqual(t, mustMeasure(t, home, rules).Totals.Bedrooms, 1000)
}

func TestAClosetThatNeedsMoreThan32Bits(t *testing.T) {
	const km, half = 100_000, 2_000_000_000_000
	line := mustMeasure(t, Home{
		Rooms: []Room{
			room("Hangar", Bedroom, Rectangle(-10*km, -10*km, 10*km, 20*km)),
			room("Store", Storage, Rectangle(0, -10*km, 10*km, 20*km)),
		},
		Doors: []Door{{"Hangar", "Store"}},
	}, Rules{Bedroom: BedroomRules{MinArea: 2 * half, CountClosets: true}}).Rooms[0]
	expectEqual(t, line.ClosetArea, half)
	expectEqual(t, line.IsBedroom, true)
}

func TestOverlappingRoundRooms(t *testing.T) {
	const radius = 50_000
	statement := mustMeasure(t, Home{Rooms: []Room{
		room("East", Living, circle(radius, 0, radius, 2000)),
		room("West", Living, circle(0, 0, radius, 2000)),
	}}, strictRules)
	union := (4*math.Pi/3 + math.Sqrt(3)/2) * radius * radius
	if got := float64(statement.Totals.Advertisable); math.Abs(got/union-1) > 1e-5 {
		t.Errorf("got %v, want %v", got, union)
	}
}

// Each figure and limit here needs more than 32 bits.
func TestTheLargestAreas(t *testing.T) {
	const km, strip = 100_000, 200_000_000_000
	strips := func(from, count int) []Point { return Rectangle(from*km, -10*km, count*km, 20*km) }
	hangar := room("Hangar", Bedroom, strips(-10, 20))
	hangar.Slopes = []Slope{{Spots: []Spot{{0, 0, 1}, {20, 0, 1}, {0, 20, 1}}, Over: strips(3, 3)}}
	hangar.Windows = []Window{{Width: km, Height: km}}
	statement := mustMeasure(t, Home{
		Rooms:    []Room{hangar, room("Store", Storage, strips(0, 1)), room("Deck", Balcony, strips(-10, 1))},
		Openings: []Opening{{Name: "Ramp", Outline: strips(1, 2)}, {Name: "Drain", Outline: strips(9, 1)}},
	}, Rules{MinHeight: 150, MinOpeningArea: strip + 1, Bedroom: BedroomRules{
		MinArea: 13*strip + 1, Window: &WindowRule{MinArea: km*km + 1},
	}})
	expectEqual(t, statement.Rooms[0], RoomStatement{
		Name: "Hangar", Use: Bedroom, Area: 20 * strip, Usable: 13 * strip, Percent: 100,
		Included: 13 * strip, TallArea: 13 * strip,
		Excluded:   Exclusions{Overlap: 2 * strip, Opening: 2 * strip, LowCeiling: 3 * strip},
		Shortfalls: []Shortfall{ShortOfSize, ShortOfWindow},
	})
	expectEqual(t, statement.Rooms[1].Excluded, Exclusions{ByUse: strip})
	expectEqual(t, statement.Overlaps, []Overlap{{"Hangar", "Store", strip}, {"Hangar", "Deck", strip}})
	expectEqual(t, statement.Totals,
		Totals{Advertisable: 13 * strip, Excluded: 9 * strip, Living: 13 * strip, Storage: strip, Balcony: strip})
}

// No rules can have more than 99 bands, since their percentages have to rise.
func TestTheMostBandsOverTheLargestRoom(t *testing.T) {
	const km, strip = 100_000, 40_000_000_000
	hangar := Room{Name: "Hangar", Use: Storage, Outline: Rectangle(-10*km, -10*km, 20*km, 20*km), CeilingHeight: km}
	hangar.Slopes = []Slope{{Spots: []Spot{{-10 * km, 0, 0}, {-10 * km, 20, 0}, {10 * km, 0, km}}}}
	rules := Rules{StorageShare: &Share{Percent: 99}}
	var bands []Band
	for percent := 1; percent <= 99; percent++ {
		rules.HeightBands = append(rules.HeightBands, HeightBand{1000 * percent, percent})
		bands = append(bands, Band{1000 * (percent - 1), 1000 * percent, percent, strip})
	}

	line := mustMeasure(t, Home{Rooms: []Room{hangar}}, rules).Rooms[0]
	expectEqual(t, line.Bands, bands)
	expectEqual(t, line.Excluded, Exclusions{Reduced: 1_980_000_000_000, ByUse: 20_200_000_000})
	expectEqual(t, line.Included, 1_999_800_000_000)
}

// The library has to answer or refuse, and never stop, with numbers at and beyond its limits.
func TestExtremeNumbers(t *testing.T) {
	random := rand.New(rand.NewSource(1))
	between := func(low, high int) int {
		if random.Intn(1000) == 0 {
			return []int{math.MinInt, low - 1, high + 1, math.MaxInt}[random.Intn(4)]
		}
		return []int{low, low + 1, high - 1, high, low + random.Intn(high-low)}[random.Intn(5)]
	}
	place := func() int { return between(-1_000_000, 1_000_000) }
	height := func() int { return between(1, 100_000) }
	triangle := func() []Point { return []Point{{place(), place()}, {place(), place()}, {place(), place()}} }
	spot := func() Spot { return Spot{place(), place(), height()} }

	// Many such slopes can't be trusted. Those are drawn again, or few homes would be measured.
	untrustedSlope := regexp.MustCompile("wholly above its ceiling|in a line")
	slopeFor := func(room Room) Slope {
		for {
			room.Slopes = []Slope{{Spots: []Spot{spot(), spot(), spot()}}}
			_, err := Measure(Home{Rooms: []Room{room}}, Rules{})
			if err == nil || !untrustedSlope.MatchString(err.Error()) {
				return room.Slopes[0]
			}
		}
	}

	measured := 0
	for range 2000 {
		home := Home{Openings: []Opening{{Name: "Stairs", Outline: triangle()}}, Doors: []Door{{"A", "B"}}}
		for _, name := range []string{"A", "B", "C"} {
			next := Room{
				Name: name, Use: Bedroom, Outline: triangle(), CeilingHeight: height(),
				Windows: []Window{{Width: height(), Height: height()}},
			}
			next.Slopes = []Slope{slopeFor(next), slopeFor(next)}
			home.Rooms = append(home.Rooms, next)
		}
		_, err := Measure(home, Rules{MinHeight: height(), MaxWallThickness: height(), Bedroom: BedroomRules{
			Height: &HeightRule{Height: height(), MinPercent: between(1, 100)},
			Window: &WindowRule{MinPercent: between(0, 100)},
		}})
		if refusal := (*InputError)(nil); err == nil {
			measured++
		} else if !errors.As(err, &refusal) {
			t.Fatalf("%v, for %+v", err, home)
		}
	}
	if measured < 500 {
		t.Errorf("only %d homes were measured", measured)
	}
}

func BenchmarkTenRooms(b *testing.B) {
	home := rowOfBedrooms(10)
	for b.Loop() {
		if _, err := Measure(home, strictRules); err != nil {
			b.Fatal(err)
		}
	}
}
