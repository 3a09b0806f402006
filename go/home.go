package floorarea

// Home is what an agent measured.
type Home struct {
	Rooms    []Room
	Openings []Opening
	Doors    []Door
}

// Room is one room, measured inside its walls. The headroom at a point is the lowest of its
// CeilingHeight and the slopes over that point.
type Room struct {
	Name          string // No two rooms have the same name.
	Story         int    // Rooms on the same story share one floor plan.
	Use           Use
	Outline       []Point
	CeilingHeight int // The ceiling's greatest height. It's 0 for a balcony that's open to the sky.
	Slopes        []Slope
	Windows       []Window
	HasEntrance   bool // The home is entered through this room.
	Percent       int  // What it counts at, if the rules give its use a Share. It's 0 if the room gives none.
}

// Window is a window or a skylight to the outside.
type Window struct {
	Width, Height int
	Opens         bool
}

// Slope is a plane of the ceiling. It may also be level, like the underside of a beam. It's refused
// if it's higher than its room's CeilingHeight at every corner, unless the room is open to the sky.
type Slope struct {
	// Spots are three heights on the plane, at places on the same floor plan as the room's outline.
	// Each is at least 10 cm from the straight line through the other two.
	Spots []Spot
	// Over outlines the floor that the plane covers, and can leave out a dormer. If it's empty, the
	// plane covers the whole room.
	Over []Point
}

// Spot is the ceiling's height above a place on the floor.
type Spot struct{ X, Y, Height int }

// Opening is one outline of open floor on a story, such as a flight of stairs. Openings that touch
// make up a hole. If its hole is large enough, an opening is cut from every room that it lies in.
type Opening struct {
	Name    string
	Story   int
	Outline []Point
}

// Door is a way between two named rooms, in both directions. It may also be a doorway or stairs.
type Door struct{ From, To string }

// Point is a place on a floor plan. An outline lists its corners in either direction.
type Point struct{ X, Y int }

// Use is what a room is for. All but Storage and Balcony are living space.
type Use string

const (
	Living   Use = "living"
	Bedroom  Use = "bedroom"
	Kitchen  Use = "kitchen"
	Bathroom Use = "bathroom"
	Hall     Use = "hall"
	Storage  Use = "storage"
	Balcony  Use = "balcony"
)

// Rectangle returns the outline of a rectangle whose lowest corner is at x, y.
func Rectangle(x, y, width, depth int) []Point {
	return []Point{{x, y}, {x + width, y}, {x + width, y + depth}, {x, y + depth}}
}
