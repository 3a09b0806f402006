package floorarea

// The proofs stop at the library's edge, so this model checks every field that a Go caller gets. It
// works a statement out from the Go types alone, by counting floor tiles. That's exact for the homes
// in random_test.go, where no wall or cut passes through a tile.

import "slices"

const (
	tile     = 10
	tileArea = tile * tile
	planSize = 10 * tile // Every outline is within this of the origin, along each axis.
)

// encloses counts the upright walls to the right of a point.
func encloses(outline []Point, p Point) (inside bool) {
	for i, a := range outline {
		if b := outline[(i+1)%len(outline)]; a.X > p.X && (a.Y < p.Y) != (b.Y < p.Y) {
			inside = !inside
		}
	}
	return inside
}

// tilesIn returns the middle of each tile that's inside all of the outlines.
func tilesIn(outlines ...[]Point) (middles []Point) {
	for x := tile/2 - planSize; x < planSize; x += tile {
		for y := tile/2 - planSize; y < planSize; y += tile {
			if !slices.ContainsFunc(outlines, func(o []Point) bool { return !encloses(o, Point{x, y}) }) {
				middles = append(middles, Point{x, y})
			}
		}
	}
	return middles
}

func areaIn(outlines ...[]Point) int { return len(tilesIn(outlines...)) * tileArea }

func hasHeadroom(room Room, p Point, height int) bool {
	for _, slope := range room.Slopes {
		// Each spot is weighted by the triangle that p makes with the other two.
		spare, total := 0, 0
		for i, spot := range slope.Spots {
			a, b := slope.Spots[(i+1)%3], slope.Spots[(i+2)%3]
			weight := (a.X-p.X)*(b.Y-p.Y) - (b.X-p.X)*(a.Y-p.Y)
			spare += weight * (spot.Height - height)
			total += weight
		}
		if spare*total < 0 && (len(slope.Over) == 0 || encloses(slope.Over, p)) {
			return false
		}
	}
	return room.CeilingHeight == 0 || room.CeilingHeight >= height
}

func yields(room, to Room) bool {
	larger := areaIn(room.Outline) - areaIn(to.Outline)
	return room.Story == to.Story && (larger > 0 || larger == 0 && room.Name > to.Name)
}

// holeArea floods outward from an opening, through the open tiles that meet at a side or a corner.
func holeArea(opening Opening, home Home) int {
	unreached := map[Point]bool{}
	for _, other := range home.Openings {
		if other.Story == opening.Story {
			for _, p := range tilesIn(other.Outline) {
				unreached[p] = true
			}
		}
	}

	var flood func(p Point) int
	flood = func(p Point) int {
		if !unreached[p] {
			return 0
		}
		delete(unreached, p)
		area := tileArea
		for i := range 9 {
			area += flood(Point{p.X + (i%3-1)*tile, p.Y + (i/3-1)*tile})
		}
		return area
	}
	return flood(tilesIn(opening.Outline)[0])
}

func isMostlyOutside(opening Opening, home Home) bool {
	inside, outside := 0, 0
	for _, p := range tilesIn(opening.Outline) {
		if slices.ContainsFunc(home.Rooms, func(room Room) bool {
			return room.Story == opening.Story && encloses(room.Outline, p)
		}) {
			inside++
		} else {
			outside++
		}
	}
	return outside > inside
}

// bandAt finds the band that a usable tile is in, if there's one. It leaves the area out.
func bandAt(room Room, p Point, rules Rules) (band Band, found bool) {
	band.From = rules.MinHeight
	for _, given := range rules.HeightBands {
		if hasHeadroom(room, p, given.Below) {
			band.From = max(band.From, given.Below)
		} else if !found || given.Below < band.Below {
			band.Below, band.Percent, found = given.Below, given.Percent, true
		}
	}
	return band, found
}

func modelPercent(room Room, rules Rules) int {
	switch {
	case room.Percent != 0:
		return room.Percent
	case room.Use == Storage && rules.StorageShare != nil:
		return rules.StorageShare.Percent
	case room.Use == Balcony && rules.BalconyShare != nil:
		return rules.BalconyShare.Percent
	case room.Use == Storage && !rules.IncludeStorage, room.Use == Balcony && !rules.IncludeBalconies:
		return 0
	}
	return 100
}

func modelAreas(room Room, home Home, rules Rules) RoomStatement {
	var kept, open []Point
	for _, other := range home.Rooms {
		if yields(room, other) {
			kept = append(kept, tilesIn(other.Outline)...)
		}
	}
	for _, opening := range home.Openings {
		if opening.Story == room.Story && holeArea(opening, home) >= rules.MinOpeningArea {
			open = append(open, tilesIn(opening.Outline)...)
		}
	}

	line := RoomStatement{Name: room.Name, Story: room.Story, Use: room.Use, Area: areaIn(room.Outline)}
	line.Percent = modelPercent(room, rules)
	hundredths, bandAreas := 0, map[Band]int{}
	for _, p := range tilesIn(room.Outline) {
		switch {
		case slices.Contains(kept, p):
			line.Excluded.Overlap += tileArea
		case slices.Contains(open, p):
			line.Excluded.Opening += tileArea
		case !hasHeadroom(room, p, rules.MinHeight):
			line.Excluded.LowCeiling += tileArea
		default:
			line.Usable += tileArea
			if band, found := bandAt(room, p, rules); found {
				bandAreas[band] += tileArea
				hundredths += tileArea * band.Percent
			} else {
				hundredths += tileArea * 100
			}
			if rule := rules.Bedroom.Height; line.Percent > 0 && (rule == nil || hasHeadroom(room, p, rule.Height)) {
				line.TallArea += tileArea
			}
		}
	}

	for band, area := range bandAreas {
		band.Area = area
		line.Bands = append(line.Bands, band)
	}
	slices.SortFunc(line.Bands, func(a, b Band) int { return a.From - b.From })

	afterBands := hundredths / 100
	line.Included = afterBands * line.Percent / 100
	line.Excluded.Reduced = line.Usable - afterBands
	line.Excluded.ByUse = afterBands - line.Included
	return line
}

func named(home Home, name string) Room {
	return home.Rooms[slices.IndexFunc(home.Rooms, func(room Room) bool { return room.Name == name })]
}

func isStray(door Door, home Home, limit int) bool {
	from, to := named(home, door.From), named(home, door.To)
	if limit == 0 || from.Story != to.Story {
		return false
	}
	others := tilesIn(to.Outline)
	for _, p := range tilesIn(from.Outline) {
		for _, q := range others {
			x, y := max(p.X-q.X, q.X-p.X, tile)-tile, max(p.Y-q.Y, q.Y-p.Y, tile)-tile
			if x*x+y*y <= limit*limit {
				return false
			}
		}
	}
	return true
}

func areJoined(a, b string, doors []Door) bool {
	return slices.Contains(doors, Door{a, b}) || slices.Contains(doors, Door{b, a})
}

// waysTo lists every allowed way from an entrance that ends with the given rooms.
func waysTo(end []string, home Home, doors []Door, rule AccessRule) (ways [][]string) {
	if named(home, end[0]).HasEntrance {
		return [][]string{end}
	}
	for _, room := range home.Rooms {
		joined := areJoined(room.Name, end[0], doors)
		if joined && !slices.Contains(end, room.Name) && !slices.Contains(rule.NeverThrough, room.Use) {
			ways = append(ways, waysTo(append([]string{room.Name}, end...), home, doors, rule)...)
		}
	}
	return ways
}

// bedroomsOff names the bedrooms on a room's story that it has a door to.
func bedroomsOff(closet Room, home Home, doors []Door) (names []string) {
	for _, room := range home.Rooms {
		if room.Use == Bedroom && room.Story == closet.Story && areJoined(room.Name, closet.Name, doors) {
			names = append(names, room.Name)
		}
	}
	return names
}

func modelClosetArea(room Room, home Home, doors []Door, rules Rules) (area int) {
	for _, closet := range home.Rooms {
		if closet.Use == Storage && slices.Equal(bedroomsOff(closet, home, doors), []string{room.Name}) {
			line := modelAreas(closet, home, rules)
			afterBands := line.Usable - line.Excluded.Reduced
			area += afterBands
		}
	}
	return area
}

func modelShortfalls(room Room, line RoomStatement, rules BedroomRules) (missed []Shortfall) {
	if line.Included == 0 || line.Included+line.ClosetArea < rules.MinArea {
		missed = append(missed, ShortOfSize)
	}
	if rule := rules.Height; rule != nil && 100*line.TallArea < rule.MinPercent*line.Usable {
		missed = append(missed, ShortOfHeight)
	}
	if rule := rules.Window; rule != nil {
		glass, hasOne := 0, false
		for _, window := range room.Windows {
			glass += window.Width * window.Height
			hasOne = hasOne || window.Opens || !rule.MustOpen
		}
		if !hasOne || glass < rule.MinArea || 100*glass < rule.MinPercent*line.Usable {
			missed = append(missed, ShortOfWindow)
		}
	}
	if rules.Access != nil && line.Route == nil {
		missed = append(missed, ShortOfAccess)
	}
	return missed
}

func modelTotals(lines []RoomStatement) (totals Totals) {
	for _, line := range lines {
		totals.Advertisable += line.Included
		totals.Excluded += line.Area - line.Included
		switch afterBands := line.Included + line.Excluded.ByUse; line.Use {
		case Storage:
			totals.Storage += afterBands
		case Balcony:
			totals.Balcony += afterBands
		default:
			totals.Living += afterBands
		}
		if line.IsBedroom {
			totals.Bedrooms++
		}
	}
	return totals
}

// modelStatement only looks at the library's answer to choose among several allowed routes.
func modelStatement(home Home, rules Rules, answer Statement) (statement Statement) {
	var doors []Door
	for _, door := range home.Doors {
		if isStray(door, home, rules.MaxWallThickness) {
			statement.StrayDoors = append(statement.StrayDoors, door)
		} else {
			doors = append(doors, door)
		}
	}
	for _, opening := range home.Openings {
		if isMostlyOutside(opening, home) {
			statement.StrayOpenings = append(statement.StrayOpenings, opening.Name)
		}
	}
	for i, room := range home.Rooms {
		for _, other := range home.Rooms {
			if shared := areaIn(room.Outline, other.Outline); shared > 0 && yields(room, other) {
				statement.Overlaps = append(statement.Overlaps, Overlap{room.Name, other.Name, shared})
			}
		}
		line := modelAreas(room, home, rules)
		if rule := rules.Bedroom.Access; rule != nil {
			for _, way := range waysTo([]string{room.Name}, home, doors, *rule) {
				if line.Route == nil || slices.Equal(way, answer.Rooms[i].Route) {
					line.Route = way
				}
			}
		}
		if rules.Bedroom.CountClosets {
			line.ClosetArea = modelClosetArea(room, home, doors, rules)
		}
		if room.Use == Bedroom {
			line.Shortfalls = modelShortfalls(room, line, rules.Bedroom)
			line.IsBedroom = line.Shortfalls == nil
		}
		statement.Rooms = append(statement.Rooms, line)
	}
	statement.Totals = modelTotals(statement.Rooms)
	return statement
}
