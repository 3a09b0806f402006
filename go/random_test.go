package floorarea

import (
	"fmt"
	"math"
	"math/rand"
	"slices"
	"testing"
)

var allUses = []Use{Living, Bedroom, Kitchen, Bathroom, Hall, Storage, Balcony}

// dice draw homes and rules whose walls and cuts all lie between the model's tiles.
type dice struct{ *rand.Rand }

func (d dice) oneIn(n int) bool { return d.Intn(n) == 0 }

// tiles returns a length of from low to high tiles.
func (d dice) tiles(low, high int) int { return (low + d.Intn(high-low+1)) * tile }

func (d dice) rectangle() []Point {
	return Rectangle(d.tiles(-4, 3), d.tiles(-4, 3), d.tiles(1, 6), d.tiles(1, 6))
}

// slope is level, or rises or falls along one axis by a centimeter for each centimeter. If it's wholly
// above the room's ceiling, it's lowered until it just reaches that.
func (d dice) slope(outline []Point, ceiling int) Slope {
	rise := []Point{{0, 0}, {tile, 0}, {-tile, 0}, {0, tile}, {0, -tile}}[d.Intn(5)]
	x, y, height := outline[0].X, outline[0].Y, d.tiles(1, 9)
	reachesCeiling := func(p Point) bool { return height+((p.X-x)*rise.X+(p.Y-y)*rise.Y)/tile <= ceiling }
	for ceiling != 0 && !slices.ContainsFunc(outline, reachesCeiling) {
		height -= tile
	}

	// The other spots are uphill, so that no height is negative.
	away := 2
	if rise.X+rise.Y < 0 {
		away = -2
	}
	slope := Slope{Spots: []Spot{
		{x, y, height}, {x + away*tile, y, height + away*rise.X}, {x, y + away*tile, height + away*rise.Y},
	}}
	if over := d.rectangle(); areaIn(over, outline) > 0 {
		slope.Over = over
	}
	return slope
}

func (d dice) room(name string, story int) Room {
	room := Room{Name: name, Story: story, Use: Bedroom, Outline: d.rectangle(), HasEntrance: d.oneIn(3)}
	if !d.oneIn(4) {
		room.Use = allUses[d.Intn(len(allUses))]
	}
	if room.Use != Balcony || d.oneIn(2) {
		room.CeilingHeight = d.tiles(3, 9)
	}
	for range d.Intn(3) {
		room.Slopes = append(room.Slopes, d.slope(room.Outline, room.CeilingHeight))
	}
	for range d.Intn(4) {
		room.Windows = append(room.Windows, Window{d.tiles(1, 3), d.tiles(1, 2), d.oneIn(2)})
	}
	return room
}

func (d dice) home() (home Home) {
	lower := []int{math.MinInt, -2, -1, 0, 1, math.MaxInt - 1}[d.Intn(6)]
	for _, number := range d.Perm(1 + d.Intn(6)) {
		home.Rooms = append(home.Rooms, d.room(fmt.Sprint("Pièce ", number), lower+d.Intn(4)/3))
	}
	for number := range d.Intn(4) {
		home.Openings = append(home.Openings, Opening{fmt.Sprint("Hatch ", number), lower + d.Intn(2), d.rectangle()})
	}
	for range d.Intn(12) {
		if from, to := d.Intn(len(home.Rooms)), d.Intn(len(home.Rooms)); from != to {
			home.Doors = append(home.Doors, Door{home.Rooms[from].Name, home.Rooms[to].Name})
		}
	}
	return home
}

func (d dice) bands(minHeight int) []HeightBand {
	bands, last := make([]HeightBand, d.Intn(4)), HeightBand{Below: minHeight}
	for _, i := range d.Perm(len(bands)) {
		last = HeightBand{last.Below + d.tiles(1, 3), last.Percent + 1 + d.Intn(33)}
		bands[i] = last
	}
	return bands
}

func (d dice) share(countsInFull bool) *Share {
	if countsInFull || d.oneIn(2) {
		return nil
	}
	share := &Share{Percent: 1 + d.Intn(100)}
	if d.oneIn(2) {
		share.MaxPercent = share.Percent + d.Intn(101-share.Percent)
	}
	return share
}

// givePercents has some of the rooms whose use has a share give their own percentage.
func (d dice) givePercents(rooms []Room, rules Rules) {
	shares := map[Use]*Share{Storage: rules.StorageShare, Balcony: rules.BalconyShare}
	for i, room := range rooms {
		if share := shares[room.Use]; share != nil && d.oneIn(2) {
			rooms[i].Percent = 1 + d.Intn(max(share.Percent, share.MaxPercent))
		}
	}
}

func (d dice) rules() Rules {
	rules := Rules{
		MinHeight:        d.tiles(0, 4),
		MinOpeningArea:   d.Intn(10) * tileArea,
		IncludeStorage:   d.oneIn(2),
		IncludeBalconies: d.oneIn(2),
		MaxWallThickness: d.Intn(6) * tile / 2,
		Bedroom:          BedroomRules{MinArea: d.Intn(6) * tileArea, CountClosets: d.oneIn(2)},
	}
	rules.HeightBands = d.bands(rules.MinHeight)
	rules.StorageShare, rules.BalconyShare = d.share(rules.IncludeStorage), d.share(rules.IncludeBalconies)
	if d.oneIn(2) {
		rules.Bedroom.Height = &HeightRule{Height: d.tiles(2, 7), MinPercent: 25 * (1 + d.Intn(4))}
	}
	if d.oneIn(2) {
		rules.Bedroom.Window = &WindowRule{d.Intn(6) * tileArea, 25 * d.Intn(3), d.oneIn(2)}
	}
	if !d.oneIn(4) {
		rule := &AccessRule{}
		for _, i := range d.Perm(len(allUses))[:d.Intn(len(allUses)+1)] {
			rule.NeverThrough = append(rule.NeverThrough, allUses[i])
		}
		rules.Bedroom.Access = rule
	}
	return rules
}

func TestEveryFieldAgreesWithCountingTiles(t *testing.T) {
	d := dice{rand.New(rand.NewSource(1))}
	seen := map[string]int{}
	note := func(what string, happened bool) {
		count := seen[what]
		if happened {
			count++
		}
		seen[what] = count
	}

	for range 5000 {
		home, rules := d.home(), d.rules()
		d.givePercents(home.Rooms, rules)
		got := mustMeasure(t, home, rules)
		want := modelStatement(home, rules, got)
		expectEqual(t, got, want)
		expectEqual(t, got.Fits(), len(want.Overlaps)+len(want.StrayOpenings)+len(want.StrayDoors) == 0)
		note("a home that fits", got.Fits())
		note("several overlaps", len(got.Overlaps) > 1)
		note("several stray openings", len(got.StrayOpenings) > 1)
		note("several stray doors", len(got.StrayDoors) > 1)

		for i, line := range got.Rooms {
			expectEqual(t, line.Included+line.Excluded.Total(), line.Area)
			note("a bedroom that's only partly tall", line.IsBedroom && line.TallArea < line.Usable)
			note("a bedroom that counts in part", line.IsBedroom && line.Included < line.Usable)
			note("several bands and a share", len(line.Bands) > 1 && line.Included > 0 && line.Percent < 100)
			note("a room's own percentage", home.Rooms[i].Percent > 0 && line.Included > 0)
			note("a size that closets make up", 0 < line.Included && line.Included < rules.Bedroom.MinArea &&
				line.Included+line.ClosetArea >= rules.Bedroom.MinArea)
			note("a shared closet", rules.Bedroom.CountClosets && line.Use == Storage && line.Usable > 0 &&
				len(got.StrayDoors) == 0 && len(bedroomsOff(home.Rooms[i], home, home.Doors)) > 1)
			note("a bedroom behind two rooms", line.IsBedroom && len(line.Route) > 2)
			for _, shortfall := range []Shortfall{ShortOfSize, ShortOfHeight, ShortOfWindow, ShortOfAccess} {
				note("a lack of only "+string(shortfall), slices.Equal(line.Shortfalls, []Shortfall{shortfall}))
			}
		}
		if t.Failed() {
			b := rules.Bedroom
			t.Fatalf("for %+v\nunder %+v, %+v, %+v, %+v", home, rules, b.Height, b.Window, b.Access)
		}
	}

	// Without these cases, a wrong field would go unnoticed.
	for what, count := range seen {
		if count < 10 {
			t.Errorf("%s came up only %d times", what, count)
		}
	}
}
