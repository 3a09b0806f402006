// Command statement is a small caller of the library. It reads a listing as JSON from standard
// input, and prints its floor area statement.
//
// It exits with 1 if the rooms don't fit together, and with 2 if there's no statement.
package main

import (
	"fmt"
	"io"
	"os"
	"slices"
	"strconv"
	"strings"
	"text/tabwriter"
	"unicode"

	"floorarea"
)

func main() { os.Exit(run(os.Stdin, os.Stdout, os.Stderr)) }

func run(in io.Reader, out, log io.Writer) int {
	statement, err := measure(in)
	if err == nil {
		_, err = io.WriteString(out, format(statement))
	}
	if err != nil {
		fmt.Fprintln(log, "statement:", printable(err.Error()))
		return 2
	}
	if !statement.Fits() {
		return 1
	}
	return 0
}

func measure(in io.Reader) (floorarea.Statement, error) {
	input, err := readListing(in)
	if err != nil {
		return floorarea.Statement{}, err
	}
	return floorarea.Measure(input.Home, input.Rules)
}

// printable escapes the characters that would let a name start a line, or move the text around it.
func printable(text string) string {
	var out strings.Builder
	for _, r := range text {
		if unicode.In(r, unicode.Cc, unicode.Zl, unicode.Zp, unicode.Bidi_Control) {
			out.WriteString(strings.Trim(strconv.QuoteRune(r), "'"))
		} else {
			out.WriteRune(r)
		}
	}
	return out.String()
}

// squareMeters shows every square centimeter, so that the printed figures add up too.
func squareMeters(area int) string { return fmt.Sprintf("%d.%04d", area/10_000, area%10_000) }

func format(statement floorarea.Statement) string {
	var text strings.Builder
	writeTable(&text, statement.Rooms)

	totals := statement.Totals
	fmt.Fprintf(&text, "\nAdvertisable: %s m², with %s m² excluded\n",
		squareMeters(totals.Advertisable), squareMeters(totals.Excluded))
	fmt.Fprintf(&text, "Living space: %s m², storage: %s m², balconies: %s m²\n",
		squareMeters(totals.Living), squareMeters(totals.Storage), squareMeters(totals.Balcony))
	fmt.Fprintf(&text, "Bedrooms: %d\n", totals.Bedrooms)

	for _, room := range statement.Rooms {
		writeWorking(&text, room)
	}
	for _, overlap := range statement.Overlaps {
		fmt.Fprintf(&text, "Check: %s overlaps %s by %s m².\n",
			printable(overlap.Room), printable(overlap.YieldsTo), squareMeters(overlap.Area))
	}
	for _, name := range statement.StrayOpenings {
		fmt.Fprintf(&text, "Check: less than half of the opening %s lies in the rooms.\n", printable(name))
	}
	for _, door := range statement.StrayDoors {
		fmt.Fprintf(&text, "Check: %s and %s are too far apart for a door.\n",
			printable(door.From), printable(door.To))
	}
	return text.String()
}

func writeTable(text *strings.Builder, rooms []floorarea.RoomStatement) {
	hasReduced := slices.ContainsFunc(rooms, func(room floorarea.RoomStatement) bool { return room.Excluded.Reduced > 0 })
	table := tabwriter.NewWriter(text, 0, 0, 2, ' ', tabwriter.AlignRight)
	fmt.Fprint(table, "Area m²\tIncluded\tOverlap\tOpening\tToo low\t")
	if hasReduced {
		fmt.Fprint(table, "Reduced\t")
	}
	fmt.Fprintln(table, "By use\t  Room")

	for _, room := range rooms {
		out := room.Excluded
		areas := []int{room.Area, room.Included, out.Overlap, out.Opening, out.LowCeiling}
		if hasReduced {
			areas = append(areas, out.Reduced)
		}
		for _, area := range append(areas, out.ByUse) {
			if area == 0 {
				fmt.Fprint(table, "-\t")
			} else {
				fmt.Fprint(table, squareMeters(area), "\t")
			}
		}
		fmt.Fprintf(table, "  %s (%s)\n", printable(room.Name), describe(room))
	}
	table.Flush()
}

// writeWorking says what counts in part and what closets add, so that a reader can check the room's figures.
func writeWorking(text *strings.Builder, room floorarea.RoomStatement) {
	for _, band := range room.Bands {
		fmt.Fprintf(text, "In part: %s has %s m² from %d to %d cm high, counted at %d%%.\n",
			printable(room.Name), squareMeters(band.Area), band.From, band.Below, band.Percent)
	}
	if 0 < room.Percent && room.Percent < 100 {
		afterBands := room.Usable - room.Excluded.Reduced
		fmt.Fprintf(text, "In part: %s has %s m² of %s, counted at %d%%.\n",
			printable(room.Name), squareMeters(afterBands), room.Use, room.Percent)
	}
	if room.ClosetArea != 0 {
		fmt.Fprintf(text, "Closets: %s has %s m² more toward its size.\n",
			printable(room.Name), squareMeters(room.ClosetArea))
	}
}

func describe(room floorarea.RoomStatement) string {
	if len(room.Shortfalls) == 0 {
		return string(room.Use)
	}
	var missed []string
	for _, shortfall := range room.Shortfalls {
		missed = append(missed, string(shortfall))
	}
	return "not a bedroom: " + strings.Join(missed, ", ")
}
