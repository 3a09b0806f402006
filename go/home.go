package floorarea

// Home is what an agent measured.
type Home struct {
	Rooms    []Room
	Openings []Opening
}

// Room is one room, measured inside its walls.
type Room struct {
	Name    string // No two rooms have the same name.
	Story   int    // Rooms on the same story share one floor plan.
	Use     Use
	Outline []Point
}

// Opening is a hole in a story's floor, such as a stair opening. It's cut from every room that it
// lies in.
type Opening struct {
	Name    string
	Story   int
	Outline []Point
}

// Point is a place on a floor plan. An outline lists its corners in either direction.
type Point struct{ X, Y int }

// Use is what a room is for. All but Storage and Balcony are living space.
type Use string

const (
	Living   Use = "living"
	Bedroom  Use = "bedroom"
	Kitchen  Use = "kitchen"
	Bathroom Use = "bathroom"
	Hall     Use = "hall"
	Storage  Use = "storage"
	Balcony  Use = "balcony"
)

// Rectangle returns the outline of a rectangle whose lowest corner is at x, y.
func Rectangle(x, y, width, depth int) []Point {
	return []Point{{x, y}, {x + width, y}, {x + width, y + depth}, {x, y + depth}}
}
