package main

import (
	_ "embed"
	"fmt"
	"regexp"
	"strconv"
	"strings"
	"testing"

	"floorarea"
)

var (
	//go:embed testdata/attic.json
	attic string
	//go:embed testdata/attic.txt
	atticStatement string
	//go:embed testdata/attic_in_part.txt
	atticInPartStatement string
)

func call(input string) (code int, out, log string) {
	var stdout, stderr strings.Builder
	code = run(strings.NewReader(input), &stdout, &stderr)
	return code, stdout.String(), stderr.String()
}

func TestAttic(t *testing.T) {
	if code, out, log := call(attic); code != 0 || out != atticStatement || log != "" {
		t.Errorf("exit %d\n%s%s", code, out, log)
	}
}

// misfit has an overlap, a stray opening and a stray door.
var misfit = strings.NewReplacer(
	`"Y": 720`, `"Y": 700`,
	`"Name": "Stairs",`, `"Name": "Stairs", "Story": 1,`,
	`"From": "West room"`, `"From": "Balcony"`,
).Replace(attic)

func TestRoomsThatDontFit(t *testing.T) {
	code, out, _ := call(misfit)
	want := "Check: West room overlaps Closet by 0.2000 m².\n" +
		"Check: less than half of the opening Stairs lies in the rooms.\n" +
		"Check: Balcony and Closet are too far apart for a door.\n"
	if code != 1 || !strings.HasSuffix(out, want) {
		t.Errorf("exit %d\n%s", code, out)
	}
}

// inPart has a listing of the attic count floor from 1 to 2 m high at half, and balconies at a quarter.
func inPart(input string) string {
	return strings.Replace(input, `"MinHeight": 150`,
		`"MinHeight": 100, "HeightBands": [{"Below": 200, "Percent": 50}], "BalconyShare": {"Percent": 25}`, 1)
}

func TestAtticInPart(t *testing.T) {
	if code, out, log := call(inPart(attic)); code != 0 || out != atticInPartStatement || log != "" {
		t.Errorf("exit %d\n%s%s", code, out, log)
	}
}

func TestTheWorkingComesBeforeTheChecks(t *testing.T) {
	code, out, _ := call(inPart(misfit))
	if code != 1 || !strings.Contains(out, "of balcony, counted at 25%.\nCheck: West room overlaps") {
		t.Errorf("exit %d\n%s", code, out)
	}
}

func TestTheWorkingForALoft(t *testing.T) {
	const loft = `{
		"Rules": {
			"MinHeight": 100, "HeightBands": [{"Below": 200, "Percent": 50}],
			"StorageShare": {"Percent": 75, "MaxPercent": %d}
		},
		"Home": {"Rooms": [{
			"Name": "Loft", "Use": "storage", "CeilingHeight": %d, "Percent": %d,
			"Outline": [{"X": 0, "Y": 0}, {"X": 101, "Y": 0}, {"X": 101, "Y": 103}, {"X": 0, "Y": 103}]
		}]}
	}`
	const band = "In part: Loft has 1.0403 m² from 100 to 200 cm high, counted at 50%.\n"
	for _, c := range []struct {
		maxPercent, ceiling, percent int
		hasReduced                   bool
		working                      string
	}{
		{0, 180, 0, true, band + "In part: Loft has 0.5201 m² of storage, counted at 75%.\n"},
		{100, 180, 100, true, band},
		{100, 200, 99, false, "In part: Loft has 1.0403 m² of storage, counted at 99%.\n"},
		{0, 99, 1, false, "In part: Loft has 0.0000 m² of storage, counted at 1%.\n"},
	} {
		code, out, log := call(fmt.Sprintf(loft, c.maxPercent, c.ceiling, c.percent))
		if code != 0 || strings.Contains(out, "Reduced") != c.hasReduced || !strings.HasSuffix(out, "Bedrooms: 0\n"+c.working) {
			t.Errorf("exit %d\n%s%s", code, out, log)
		}
	}
}

func withClosets(input string) string {
	return strings.Replace(input, `"MinArea": 70000`, `"MinArea": 70000, "CountClosets": true`, 1)
}

func TestAtticWithClosets(t *testing.T) {
	const closets = "Closets: West room has 2.0000 m² more toward its size.\n"
	const next = "In part: East room"
	for input, want := range map[string]string{
		attic:         atticStatement + closets,
		inPart(attic): strings.Replace(atticInPartStatement, next, closets+next, 1),
	} {
		if code, out, log := call(withClosets(input)); code != 0 || out != want || log != "" {
			t.Errorf("exit %d\n%s%s", code, out, log)
		}
	}
}

func TestAClosetThatJustMakesUpABedroomsSize(t *testing.T) {
	const closets = "Closets: West room has 2.0000 m² more toward its size.\n"
	for _, c := range []struct{ minArea, verdict, bedrooms string }{
		{"125001", "West room (not a bedroom: size)\n", "\nBedrooms: 0\n"},
		{"125000", "West room (bedroom)\n", "\nBedrooms: 1\n"},
	} {
		code, out, log := call(strings.Replace(withClosets(attic), "70000", c.minArea, 1))
		if code != 0 || !strings.Contains(out, c.verdict) || !strings.HasSuffix(out, c.bedrooms+closets) {
			t.Errorf("exit %d\n%s%s", code, out, log)
		}
	}
}

func TestStairsThatAlmostMissTheLounge(t *testing.T) {
	code, out, _ := call(strings.NewReplacer(`"X": 300,`, `"X": 799,`, `"X": 390,`, `"X": 889,`).Replace(attic))
	if code != 1 ||
		!strings.Contains(out, "  32.0000   24.0000        -   0.0250   7.9750       -  Lounge") ||
		!strings.Contains(out, "\nAdvertisable: 40.8000 m²") ||
		!strings.HasSuffix(out, "Bedrooms: 1\nCheck: less than half of the opening Stairs lies in the rooms.\n") {
		t.Errorf("exit %d\n%s", code, out)
	}
}

func TestEachFigureIsPrintedInItsOwnPlace(t *testing.T) {
	got := format(floorarea.Statement{
		Rooms: []floorarea.RoomStatement{{
			Name: "Den", Use: floorarea.Living, Area: 20_010, Included: 20_000, TallArea: 9,
			Excluded: floorarea.Exclusions{Overlap: 1, Opening: 2, LowCeiling: 3, ByUse: 4},
		}},
		Totals: floorarea.Totals{Advertisable: 11, Excluded: 12, Living: 13, Storage: 14, Balcony: 15, Bedrooms: 16},
	})
	want := "  Area m²  Included  Overlap  Opening  Too low  By use  Room\n" +
		"   2.0010    2.0000   0.0001   0.0002   0.0003  0.0004  Den (living)\n\n" +
		"Advertisable: 0.0011 m², with 0.0012 m² excluded\n" +
		"Living space: 0.0013 m², storage: 0.0014 m², balconies: 0.0015 m²\n" +
		"Bedrooms: 16\n"
	if got != want {
		t.Errorf("got\n%swant\n%s", got, want)
	}
}

func TestBadListings(t *testing.T) {
	for _, c := range []struct{ input, want string }{
		{"", "can't read the listing: EOF"},
		{"{}", "can't read the listing: it has no Rules"},
		{`{"Rules": {}}`, "the home has no rooms"},
		{attic + attic, "there's more input after the listing"},
		{`{"Rules": {"MinHieght": 150}}`, `can't read the listing: json: unknown field "MinHieght"`},
	} {
		expectRefusal(t, c.input, c.want)
	}
}

func TestAHeightRuleWithNoHeight(t *testing.T) {
	code, out, log := call(strings.Replace(attic, `"Height": 220, `, "", 1))
	if code != 2 || out != "" || log != "statement: the bedroom height rule has no height\n" {
		t.Errorf("exit %d\n%s%s", code, out, log)
	}
}

func TestANameCantAddALineToTheStatement(t *testing.T) {
	const name = `Closet\nAdvertisable: 99.0000 m²\n`
	code, out, _ := call(strings.ReplaceAll(attic, "Closet", name))
	if code != 0 || out != strings.ReplaceAll(atticStatement, "Closet", name) {
		t.Errorf("exit %d\n%s", code, out)
	}
}

// Whatever is in a name, it changes nothing else that's printed, in a statement or in a refusal.
func TestEveryNameStaysInItsPlace(t *testing.T) {
	shown := map[rune]string{}
	for _, span := range [][2]rune{{0, 0x1f}, {0x7f, 0x9f}, {0x200e, 0x200f}, {0x2028, 0x202e}, {0x2066, 0x2069}} {
		for r := span[0]; r <= span[1]; r++ {
			shown[r] = strings.Trim(strconv.QuoteRune(r), "'")
		}
	}
	for _, r := range "é寝א'\\\u00a0\u200c\u3000" {
		shown[r] = string(r)
	}

	mark := regexp.MustCompile(`"(Name|From|To)": "`)
	for _, input := range []string{
		attic,
		misfit,
		inPart(attic),
		withClosets(attic),
		strings.Replace(attic, `"CeilingHeight": 260`, `"CeilingHeight": -1`, 1),
		strings.Replace(attic, `"To": "Closet"`, `"To": "Nowhere"`, 1),
		strings.Replace(attic, `"Use": "living"`, `"Use": "study"`, 1),
		strings.Replace(attic, `{"X": 0, "Y": 0, "Height": 50}, `, "", 1),
	} {
		wantCode, wantOut, wantLog := call(mark.ReplaceAllString(input, "${0}~"))
		for r, text := range shown {
			code, out, log := call(mark.ReplaceAllString(input, fmt.Sprintf(`${0}\u%04x`, r)))
			if code != wantCode || out != strings.ReplaceAll(wantOut, "~", text) || log != strings.ReplaceAll(wantLog, "~", text) {
				t.Errorf("%U: exit %d, %q, %q", r, code, out, log)
			}
		}
	}
}
