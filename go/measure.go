// Package floorarea works out a home's advertisable area under an agency's measuring rules.
//
// Lengths are in whole centimeters, and areas in whole square centimeters. The measuring is done by
// a library written in Stet, and this package only converts values for it.
package floorarea

// All of the conversions are in this file, since cgo gives the header's unnamed structs different
// types in each file.

// #cgo LDFLAGS: ${SRCDIR}/lib/libfloor_area.a
// #include <stdlib.h>
// #include "lib/floor_area.h"
import "C"

import (
	"embed"
	"fmt"
	"runtime"
	"slices"
	"unicode/utf8"
	"unsafe"
)

// Go only knows of the files in lib if they're embedded. This makes its build cache notice a new
// archive, and `go mod vendor` copy the folder. The linker leaves the unused copy out of a program.
//
//go:embed lib
var _ embed.FS

// Measure returns a room-by-room statement, or an *InputError if the home or the rules can't be
// used. It keeps nothing, and any number of goroutines may call it at once.
func Measure(home Home, rules Rules) (Statement, error) {
	var in encoder
	defer in.pinner.Unpin()
	cHome, cRules := in.home(home), in.rules(rules)
	if in.err != nil {
		return Statement{}, in.err
	}

	// The reason that a call stopped belongs to its thread.
	runtime.LockOSThread()
	defer runtime.UnlockOSThread()

	// The library keeps pointers to the heap, so it's in C's memory. Freeing it frees the result.
	heap := (*C.floor_area_Heap)(C.calloc(1, C.sizeof_floor_area_Heap))
	defer C.free(unsafe.Pointer(heap))
	defer C.floor_area_free_heap(heap)

	var result C.floor_area_StatementOrProblem
	if C.floor_area_try_measure(heap, &cHome, &cRules, &result) != C.floor_area_RETURNED {
		return Statement{}, stopped()
	}
	if result.kind == C.floor_area_StatementOrProblem_ok {
		return decodeStatement(*(*C.floor_area_Statement)(unsafe.Pointer(&result.anon0))), nil
	}

	problem := *(*C.floor_area_Problem)(unsafe.Pointer(&result.anon0))
	var reason C.floor_area_Text
	if C.floor_area_try_explain(heap, problem.fault, &reason) != C.floor_area_RETURNED {
		return Statement{}, stopped()
	}
	return Statement{}, &InputError{Subject: decodeText(problem.subject), Reason: decodeText(reason)}
}

// stopped reports a bug in the library, or a lack of memory.
func stopped() error {
	return fmt.Errorf("floorarea: measuring stopped: %s", C.GoString(C.floor_area_stopped()))
}

// uses is indexed by the library's number for each use.
var uses = []Use{
	C.floor_area_Use_living:   Living,
	C.floor_area_Use_bedroom:  Bedroom,
	C.floor_area_Use_kitchen:  Kitchen,
	C.floor_area_Use_bathroom: Bathroom,
	C.floor_area_Use_hall:     Hall,
	C.floor_area_Use_storage:  Storage,
	C.floor_area_Use_balcony:  Balcony,
}

// shortfalls is indexed in the same way.
var shortfalls = []Shortfall{
	C.floor_area_Shortfall_size:   ShortOfSize,
	C.floor_area_Shortfall_height: ShortOfHeight,
	C.floor_area_Shortfall_window: ShortOfWindow,
	C.floor_area_Shortfall_access: ShortOfAccess,
}

// An encoder converts the input to C's types, which stay valid until it's unpinned. It keeps the
// first value that those types can't hold as an error.
type encoder struct {
	pinner runtime.Pinner
	err    error
}

func (e *encoder) refuse(subject, reason string) {
	if e.err == nil {
		e.err = &InputError{Subject: subject, Reason: reason}
	}
}

func encodeList[T, U any](e *encoder, items []T, encode func(T) U) (*U, C.size_t) {
	if len(items) == 0 {
		return nil, 0
	}
	encoded := make([]U, len(items))
	for i, item := range items {
		encoded[i] = encode(item)
	}
	e.pinner.Pin(&encoded[0])
	return &encoded[0], C.size_t(len(items))
}

func (e *encoder) name(name string) C.floor_area_Text {
	if !utf8.ValidString(name) {
		e.refuse(fmt.Sprintf("the name %q", name), "isn't valid UTF-8")
	}
	data, size := encodeList(e, []byte(name), func(b byte) byte { return b })
	return C.floor_area_Text{data: (*C.char)(unsafe.Pointer(data)), size: size}
}

func (e *encoder) use(subject string, use Use) C.floor_area_Use {
	index := slices.Index(uses, use)
	if index < 0 {
		e.refuse(subject, fmt.Sprintf("has the unknown use %q", use))
	}
	return C.floor_area_Use(index)
}

func encodePoint(point Point) C.floor_area_Point {
	return C.floor_area_Point{x: C.int64_t(point.X), y: C.int64_t(point.Y)}
}

func (e *encoder) outline(corners []Point) (out C.floor_area_PointList) {
	out.data, out.size = encodeList(e, corners, encodePoint)
	return out
}

func noneIfZero(n int) C.floor_area_IntOrNone {
	return C.floor_area_IntOrNone{is_some: n != 0, value: C.int64_t(n)}
}

func (e *encoder) slope(subject string, slope Slope) (out C.floor_area_Slope) {
	if len(slope.Spots) != len(out.spots.data) {
		e.refuse(subject, "has a slope that doesn't have three spots")
		return out
	}
	for i, spot := range slope.Spots {
		out.spots.data[i].at = encodePoint(Point{spot.X, spot.Y})
		out.spots.data[i].height = C.int64_t(spot.Height)
	}
	out.over = e.outline(slope.Over)
	return out
}

func encodeWindow(window Window) (out C.floor_area_Window) {
	out.width = C.int64_t(window.Width)
	out.height = C.int64_t(window.Height)
	out.opens = C.bool(window.Opens)
	return out
}

func (e *encoder) room(room Room) (out C.floor_area_Room) {
	subject := `room "` + room.Name + `"` // It isn't escaped, so that a service can find the room.
	out.name = e.name(room.Name)
	out.story = C.int64_t(room.Story)
	out.use = e.use(subject, room.Use)
	out.outline = e.outline(room.Outline)
	out.ceiling_height = noneIfZero(room.CeilingHeight)
	out.slopes.data, out.slopes.size = encodeList(e, room.Slopes, func(slope Slope) C.floor_area_Slope {
		return e.slope(subject, slope)
	})
	out.windows.data, out.windows.size = encodeList(e, room.Windows, encodeWindow)
	out.has_entrance = C.bool(room.HasEntrance)
	out.percent = C.int64_t(room.Percent)
	return out
}

func (e *encoder) opening(opening Opening) (out C.floor_area_Opening) {
	out.name = e.name(opening.Name)
	out.story = C.int64_t(opening.Story)
	out.outline = e.outline(opening.Outline)
	return out
}

func (e *encoder) door(door Door) C.floor_area_Door {
	return C.floor_area_Door{from: e.name(door.From), to: e.name(door.To)}
}

func (e *encoder) home(home Home) (out C.floor_area_Home) {
	out.rooms.data, out.rooms.size = encodeList(e, home.Rooms, e.room)
	out.openings.data, out.openings.size = encodeList(e, home.Openings, e.opening)
	out.doors.data, out.doors.size = encodeList(e, home.Doors, e.door)
	return out
}

func (e *encoder) bedroomRules(rules BedroomRules) (out C.floor_area_BedroomRules) {
	out.min_area = C.int64_t(rules.MinArea)
	out.count_closets = C.bool(rules.CountClosets)
	if rule := rules.Height; rule != nil {
		out.height.is_some = true
		out.height.value.height = C.int64_t(rule.Height)
		out.height.value.min_percent = C.int64_t(rule.MinPercent)
	}
	if rule := rules.Window; rule != nil {
		out.window.is_some = true
		out.window.value.min_area = C.int64_t(rule.MinArea)
		out.window.value.min_percent = C.int64_t(rule.MinPercent)
		out.window.value.must_open = C.bool(rule.MustOpen)
	}
	if rule := rules.Access; rule != nil {
		out.access.is_some = true
		barred := &out.access.value.never_through
		barred.data, barred.size = encodeList(e, rule.NeverThrough, func(use Use) C.floor_area_Use {
			return e.use("the bedroom access rule", use)
		})
	}
	return out
}

func encodeHeightBand(band HeightBand) C.floor_area_HeightBand {
	return C.floor_area_HeightBand{below: C.int64_t(band.Below), percent: C.int64_t(band.Percent)}
}

func encodeShare(share *Share) (out C.floor_area_ShareOrNone) {
	if share != nil {
		out.is_some = true
		out.value.percent = C.int64_t(share.Percent)
		out.value.max_percent = C.int64_t(share.MaxPercent)
	}
	return out
}

func (e *encoder) rules(rules Rules) (out C.floor_area_Rules) {
	out.min_height = C.int64_t(rules.MinHeight)
	out.height_bands.data, out.height_bands.size = encodeList(e, rules.HeightBands, encodeHeightBand)
	out.min_opening_area = C.int64_t(rules.MinOpeningArea)
	out.include_storage = C.bool(rules.IncludeStorage)
	out.include_balconies = C.bool(rules.IncludeBalconies)
	out.storage_share = encodeShare(rules.StorageShare)
	out.balcony_share = encodeShare(rules.BalconyShare)
	out.max_wall_thickness = noneIfZero(rules.MaxWallThickness)
	out.bedroom = e.bedroomRules(rules.Bedroom)
	return out
}

// The decode functions copy a result into Go's memory.

func decodeList[T, U any](data *T, size C.size_t, decode func(T) U) []U {
	var items []U
	for _, item := range unsafe.Slice(data, size) {
		items = append(items, decode(item))
	}
	return items
}

func decodeText(text C.floor_area_Text) string {
	return string(unsafe.Slice((*byte)(unsafe.Pointer(text.data)), text.size))
}

func decodeShortfall(shortfall C.floor_area_Shortfall) Shortfall { return shortfalls[shortfall] }

func decodeBand(band C.floor_area_Band) Band {
	return Band{From: int(band.from), Below: int(band.below), Percent: int(band.percent), Area: int(band.area)}
}

func decodeRoom(room C.floor_area_RoomStatement) RoomStatement {
	return RoomStatement{
		Name:     decodeText(room.name),
		Story:    int(room.story),
		Use:      uses[room.use],
		Area:     int(room.area),
		Usable:   int(room.usable),
		Bands:    decodeList(room.bands.data, room.bands.size, decodeBand),
		Percent:  int(room.percent),
		Included: int(room.included),
		Excluded: Exclusions{
			Overlap:    int(room.excluded.overlap),
			Opening:    int(room.excluded.opening),
			LowCeiling: int(room.excluded.low_ceiling),
			Reduced:    int(room.excluded.reduced),
			ByUse:      int(room.excluded.by_use),
		},
		IsBedroom:  bool(room.is_bedroom),
		Shortfalls: decodeList(room.shortfalls.data, room.shortfalls.size, decodeShortfall),
		TallArea:   int(room.tall_area),
		ClosetArea: int(room.closet_area),
		Route:      decodeList(room.route.data, room.route.size, decodeText),
	}
}

func decodeOverlap(overlap C.floor_area_Overlap) Overlap {
	return Overlap{
		Room:     decodeText(overlap.room),
		YieldsTo: decodeText(overlap.yields_to),
		Area:     int(overlap.area),
	}
}

func decodeDoor(door C.floor_area_Door) Door {
	return Door{From: decodeText(door.from), To: decodeText(door.to)}
}

func decodeStatement(statement C.floor_area_Statement) Statement {
	return Statement{
		Rooms: decodeList(statement.rooms.data, statement.rooms.size, decodeRoom),
		Totals: Totals{
			Advertisable: int(statement.totals.advertisable),
			Excluded:     int(statement.totals.excluded),
			Living:       int(statement.totals.living),
			Storage:      int(statement.totals.storage),
			Balcony:      int(statement.totals.balcony),
			Bedrooms:     int(statement.totals.bedrooms),
		},
		Overlaps:      decodeList(statement.overlaps.data, statement.overlaps.size, decodeOverlap),
		StrayOpenings: decodeList(statement.stray_openings.data, statement.stray_openings.size, decodeText),
		StrayDoors:    decodeList(statement.stray_doors.data, statement.stray_doors.size, decodeDoor),
	}
}
