package floorarea

// Rules are an agency's measuring rules.
type Rules struct {
	MinHeight        int // Floor with less headroom than this is excluded.
	MinOpeningArea   int // A smaller hole counts as floor. Openings that touch or overlap are one hole.
	IncludeStorage   bool
	IncludeBalconies bool

	// A door between rooms that are further apart than this is reported, and gives no access. If
	// it's 0, doors are taken on trust.
	MaxWallThickness int

	Bedroom BedroomRules
}

// BedroomRules are the conditions for being called a bedroom. MinArea is judged on the room's
// Included area, and the percentages are of its Usable floor. A nil condition isn't applied.
type BedroomRules struct {
	MinArea int
	Height  *HeightRule
	Window  *WindowRule
	Access  *AccessRule
}

// HeightRule asks for at least Height of headroom over MinPercent of the floor, which is 1 to 100.
// A rule whose Height is 0 is refused.
type HeightRule struct{ Height, MinPercent int }

// WindowRule asks for a window, and for the windows' total area to meet both minimums.
type WindowRule struct {
	MinArea    int
	MinPercent int  // This is a share of the floor's area, from 0 to 100.
	MustOpen   bool // At least one of the windows opens.
}

// AccessRule asks for a way from an entrance that passes through no room with one of these uses.
type AccessRule struct{ NeverThrough []Use }
