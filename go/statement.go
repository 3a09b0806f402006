package floorarea

// Statement says what may be advertised, and what was excluded.
type Statement struct {
	Rooms  []RoomStatement // These are in the same order as the home's rooms.
	Totals Totals

	Overlaps      []Overlap
	StrayOpenings []string // Less than half of each lies in the rooms of its story. They're in the home's order.
	StrayDoors    []Door   // These are between rooms that are too far apart.
}

// Fits reports whether the rooms fit together. If they don't, the measurements need another look.
func (s Statement) Fits() bool {
	return len(s.Overlaps) == 0 && len(s.StrayOpenings) == 0 && len(s.StrayDoors) == 0
}

// Overlap is floor that two rooms claim. It's excluded from Room, which is the larger.
type Overlap struct {
	Room     string
	YieldsTo string
	Area     int // This is rounded up, so it's never 0.
}

// RoomStatement is one room's line. Included + Excluded.Total() is always Area.
type RoomStatement struct {
	Name     string
	Story    int
	Use      Use
	Area     int
	Usable   int    // The floor that's left after overlaps, openings and floor that's too low.
	Bands    []Band // The height bands that the room has floor in, lowest first.
	Percent  int    // Its share by use, which is 100 if that use counts in full, and 0 if it's left out.
	Included int
	Excluded Exclusions

	IsBedroom  bool
	Shortfalls []Shortfall // Why a room whose use is Bedroom isn't one. It's empty for other rooms.
	TallArea   int         // The usable floor that reaches any HeightRule. It's 0 for a use that's left out.
	ClosetArea int         // The closet floor that counts toward a Bedroom's size, after bands and before any share.
	Route      []string    // The rooms from an entrance to this one, if an AccessRule allows a way.
}

// Band is the Area of usable floor whose headroom reaches From and is under Below. It counts at Percent.
type Band struct{ From, Below, Percent, Area int }

// Shortfall is a condition for a bedroom that a room doesn't meet.
type Shortfall string

const (
	ShortOfSize   Shortfall = "size"
	ShortOfHeight Shortfall = "height"
	ShortOfWindow Shortfall = "window"
	ShortOfAccess Shortfall = "access"
)

// Exclusions is floor that can't be advertised. Floor with several reasons is listed under the first.
type Exclusions struct {
	Overlap    int // Another room keeps it.
	Opening    int // It's an opening in the floor.
	LowCeiling int // It has too little headroom.
	Reduced    int // The height bands take it off.
	ByUse      int // It's storage or a balcony, and the rules leave that out or only count a share of it.
}

// Total adds up the exclusions.
func (e Exclusions) Total() int { return e.Overlap + e.Opening + e.LowCeiling + e.Reduced + e.ByUse }

// Totals are the figures for the whole home.
type Totals struct {
	Advertisable int
	Excluded     int
	// These are the floor of each kind after the height bands, and before its share by use.
	Living, Storage, Balcony int
	Bedrooms                 int // How many rooms qualify.
}

// InputError says why a home can't be measured.
type InputError struct {
	Subject string // What has the fault, as in `room "Attic"`.
	Reason  string // The rest of the sentence, as in "has an outline that crosses itself".
}

func (e *InputError) Error() string { return e.Subject + " " + e.Reason }
