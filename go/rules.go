package floorarea

// Rules are an agency's measuring rules.
type Rules struct {
	MinHeight        int // Floor with less headroom than this is excluded.
	MinOpeningArea   int // A smaller hole counts as floor. Openings that touch or overlap are one hole.
	IncludeStorage   bool
	IncludeBalconies bool

	// These may be in any order, but a higher one has to count more than a lower. Floor that's above
	// all of them, or open to the sky, counts in full.
	HeightBands []HeightBand

	// A use that has a share can't also be included in full.
	StorageShare, BalconyShare *Share

	// A door between rooms that are further apart than this is reported, and gives no access. If
	// it's 0, doors are taken on trust.
	MaxWallThickness int

	Bedroom BedroomRules
}

// HeightBand counts floor at Percent, from 1 to 99, in rooms of every use. It starts at the next
// lower band's Below, or at MinHeight, and stops just short of its own.
type HeightBand struct{ Below, Percent int }

// Share counts the rooms of one use at Percent, from 1 to 100, unless a room gives its own, from 1
// to MaxPercent. A MaxPercent of 0 means the same as Percent.
type Share struct{ Percent, MaxPercent int }

// BedroomRules are the conditions for being called a bedroom. MinArea is judged on the room's
// Included area, and the percentages are of its Usable floor. A nil condition isn't applied.
type BedroomRules struct {
	MinArea int
	Height  *HeightRule
	Window  *WindowRule
	Access  *AccessRule

	// CountClosets adds the floor of a room's own closets to what MinArea is judged on. A closet is a
	// Storage room on the same story, with a door to the bedroom that isn't reported. One that opens
	// off several bedrooms counts for none of them.
	CountClosets bool
}

// HeightRule asks for at least Height of headroom over MinPercent of the floor, which is 1 to 100.
// A rule whose Height is 0 is refused.
type HeightRule struct{ Height, MinPercent int }

// WindowRule asks for a window, and for the windows' total area to meet both minimums.
type WindowRule struct {
	MinArea    int
	MinPercent int  // This is a share of the floor's area, from 0 to 100.
	MustOpen   bool // At least one of the windows opens.
}

// AccessRule asks for a way from an entrance that passes through no room with one of these uses.
type AccessRule struct{ NeverThrough []Use }
