package floorarea

// Rules are an agency's measuring rules.
type Rules struct {
	IncludeStorage   bool
	IncludeBalconies bool
}
