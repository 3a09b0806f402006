package main

import (
	"encoding/json"
	"fmt"
	"maps"
	"regexp"
	"slices"
	"strings"
	"testing"
	"unicode/utf8"
)

func expectRefusal(t *testing.T, input, message string) {
	t.Helper()
	if code, out, log := call(input); code != 2 || out != "" || log != "statement: "+message+"\n" {
		t.Errorf("exit %d, want a refusal: %s\n%s%s", code, message, out, log)
	}
}

func expectUnreadable(t *testing.T, input, reason string) {
	t.Helper()
	expectRefusal(t, input, "can't read the listing: "+reason)
}

func TestTheOrderOfAListingsFaults(t *testing.T) {
	replace := func(old, new string) func(string) string {
		return func(input string) string { return strings.Replace(input, old, new, 1) }
	}
	rules := attic[strings.Index(attic, `"Rules"`):strings.Index(attic, `"Home"`)]
	faults := []struct {
		spoil   func(string) string
		message string
	}{
		{replace(`"To": "Closet"`, `"To": "Closet", "Width": 80`), `can't read the listing: json: unknown field "Width"`},
		{replace(`"To": "Balcony"`, `"To": "Balcony", "To": "Balcony"`), `can't read the listing: "To" is given twice`},
		{replace(`{"X": 250, "Y": 820}`, `{"Y": 820}`), "can't read the listing: a corner doesn't give both X and Y"},
		{func(input string) string { return input + "{}" }, "there's more input after the listing"},
		{replace(`"HasEntrance": true`, `"HasEntrance": null`), `can't read the listing: "HasEntrance" is null`},
		{replace(rules, ""), "can't read the listing: it has no Rules"},
	}
	for mended, first := range faults {
		input := attic
		for _, fault := range faults[mended:] {
			input = fault.spoil(input)
		}
		expectRefusal(t, input, first.message)
	}
}

func TestARoomWithTwoListsOfSlopes(t *testing.T) {
	input := strings.Replace(attic, `"Height": 250}]},`, `"Height": 250}]}], "Slopes": [`, 1)
	expectUnreadable(t, input, `"Slopes" is given twice`)
}

// Go takes all of these spellings for the same field, even the one with a long s.
func TestNoFieldMayBeGivenTwice(t *testing.T) {
	for _, at := range regexp.MustCompile(`"(\w+)":`).FindAllStringSubmatchIndex(attic, -1) {
		field := attic[at[2]:at[3]]
		for _, spelling := range []string{
			field,
			strings.ToLower(field),
			strings.ReplaceAll(field, "s", "ſ"),
			fmt.Sprintf(`\u%04x%s`, field[0], field[1:]),
		} {
			input := attic[:at[0]] + `"` + spelling + `": null, ` + attic[at[0]:]
			expectUnreadable(t, input, fmt.Sprintf("%q is given twice", field))
		}
	}
}

// JavaScript writes null for a number that it couldn't parse.
func TestACornerWithANullCoordinate(t *testing.T) {
	input := strings.Replace(attic, `{"X": 250, "Y": 820}`, `{"X": null, "Y": 820}`, 1)
	expectUnreadable(t, input, "a corner doesn't give both X and Y")
}

func TestNoNumberOfAPlaceMayBeMissing(t *testing.T) {
	over := `"Over": [{"X": 0, "Y": 0}, {"X": 800, "Y": 0}, {"X": 0, "Y": 400}], `
	whole := strings.Replace(attic, `"Spots"`, over+`"Spots"`, 1)
	for _, at := range regexp.MustCompile(`\{"X".*?\}`).FindAllStringIndex(whole, -1) {
		fields := strings.Split(whole[at[0]+1:at[1]-1], ", ")
		damaged := []string{"null"}
		for i, field := range fields {
			name, _, _ := strings.Cut(field, ":")
			others := strings.Join(slices.Concat(fields[:i], fields[i+1:]), ", ")
			damaged = append(damaged, "{"+others+"}", "{"+others+", "+name+": null}")
		}

		reason := "a corner doesn't give both X and Y"
		if len(fields) == 3 {
			reason = "a spot doesn't give all of X, Y and Height"
		}
		for _, place := range damaged {
			expectUnreadable(t, whole[:at[0]]+place+whole[at[1]:], reason)
		}
	}
}

// Go writes null for each list that's empty, which is no loss.
func TestAListingThatGoWroteIsRead(t *testing.T) {
	input, err := readListing(strings.NewReader(attic))
	if err != nil {
		t.Fatal(err)
	}
	text, _ := json.Marshal(input)
	if code, out, log := call(string(text)); code != 0 || out != atticStatement {
		t.Errorf("exit %d\n%s%s", code, out, log)
	}
}

func TestANullMinimumHeight(t *testing.T) {
	for _, field := range []string{`"MinHeight"`, `"minheight"`} {
		expectUnreadable(t, strings.Replace(attic, `"MinHeight": 150`, field+": null", 1), field+" is null")
	}
}

func TestTheFirstNullInTheTextIsNamed(t *testing.T) {
	input := strings.NewReplacer(`"MinHeight": 150`, `"MinHeight": null`, `"HasEntrance": true`, `"HasEntrance": null`).Replace(attic)
	expectUnreadable(t, input, `"MinHeight" is null`)

	var parts struct{ Home, Rules json.RawMessage }
	if err := json.Unmarshal([]byte(input), &parts); err != nil {
		t.Fatal(err)
	}
	expectUnreadable(t, fmt.Sprintf(`{"Home": %s, "Rules": %s}`, parts.Home, parts.Rules), `"HasEntrance" is null`)
}

func TestANullItemOfAListIsRefusedAsAnEmptyOne(t *testing.T) {
	for _, c := range []struct{ after, added, want string }{
		{`"Doors": [`, "null, ", `the door from "" to "" names a room that the home doesn't have`},
		{`"Rules": {`, `"HeightBands": [null], `, "height band 1 isn't above the minimum height"},
		{`"NeverThrough": [`, "null, ", `the bedroom access rule has the unknown use ""`},
	} {
		expectRefusal(t, strings.Replace(attic, c.after, c.after+c.added, 1), c.want)
	}
}

// atticWith puts other text in place of the sample's rules.
func atticWith(rules string) string { return "{" + rules + attic[strings.Index(attic, `"Home"`):] }

func TestAListingNeedsRules(t *testing.T) {
	expectUnreadable(t, atticWith(""), "it has no Rules")
	expectUnreadable(t, "null", "it has no Rules")
	expectUnreadable(t, atticWith(`"Rules": null,`), `"Rules" is null`)

	for _, rules := range []string{`"Rules": {},`, `"ruleſ": {},`} {
		code, out, log := call(atticWith(rules))
		if code != 0 || !strings.Contains(out, "\nAdvertisable: 52.5500 m²") || !strings.HasSuffix(out, "Bedrooms: 2\n") {
			t.Errorf("exit %d\n%s%s", code, out, log)
		}
	}
}

func TestNullMeansNoneForAListAShareOrABedroomRule(t *testing.T) {
	input := strings.Replace(attic, `"MinHeight": 150`,
		`"MinHeight": 150, "HeightBands": null, "StorageShare": null, "BalconyShare": null`, 1)
	if code, out, log := call(input); code != 0 || out != atticStatement {
		t.Errorf("exit %d\n%s%s", code, out, log)
	}

	input = regexp.MustCompile(`("Height"|"Window"|"Access"): \{.*\}`).ReplaceAllString(input, "$1: null")
	if code, out, log := call(input); code != 0 || out != strings.Replace(atticStatement, "size, window", "size", 1) {
		t.Errorf("exit %d\n%s%s", code, out, log)
	}
}

// eachField visits every field of every object in a decoded value, with a path such as ".Home.Rooms.Name".
func eachField(value any, path string, visit func(object map[string]any, field, path string)) {
	switch value := value.(type) {
	case []any:
		for _, item := range value {
			eachField(item, path, visit)
		}
	case map[string]any:
		for _, field := range slices.Sorted(maps.Keys(value)) {
			visit(value, field, path+"."+field)
			eachField(value[field], path+"."+field, visit)
		}
	}
}

func TestNullInEveryField(t *testing.T) {
	// Go writes the listing, so that it has every field, even one that's added later.
	input, err := readListing(strings.NewReader(inPart(attic)))
	if err != nil {
		t.Fatal(err)
	}
	input.Rules.StorageShare = input.Rules.BalconyShare
	input.Home.Rooms[0].Slopes[0].Over = input.Home.Rooms[0].Outline
	encode := func(value any) string {
		text, _ := json.Marshal(value)
		return string(text)
	}
	var whole any
	if err := json.Unmarshal([]byte(encode(input)), &whole); err != nil {
		t.Fatal(err)
	}

	mayBeNull := regexp.MustCompile(`\.(Rooms|Openings|Doors|Outline|Slopes|Spots|Over|Windows|HeightBands|NeverThrough|` +
		`StorageShare|BalconyShare|Bedroom\.Height|Bedroom\.Window|Bedroom\.Access)$`)
	eachField(whole, "", func(object map[string]any, field, path string) {
		given := object[field]
		delete(object, field)
		without := encode(whole)
		object[field] = nil
		withNull := encode(whole)
		object[field] = given

		switch {
		case mayBeNull.MatchString(path):
			wantCode, wantOut, wantLog := call(without)
			if code, out, log := call(withNull); code != wantCode || out != wantOut || log != wantLog {
				t.Errorf("%s: exit %d\n%s%s", path, code, out, log)
			}
		case strings.Contains(path, ".Spots."):
			expectUnreadable(t, withNull, "a spot doesn't give all of X, Y and Height")
		case field == "X" || field == "Y":
			expectUnreadable(t, withNull, "a corner doesn't give both X and Y")
		default:
			expectUnreadable(t, withNull, `"`+field+`" is null`)
		}
	})
}

func TestAListingInAnotherEncoding(t *testing.T) {
	// These are 主卧 and 次卧 in GBK, and Séjour in Latin-1.
	gbk := strings.NewReplacer(`"Name": "West room"`, "\"Name\": \"\xd6\xf7\xce\xd4\"", "West room", "\xb4\xce\xce\xd4")
	expectUnreadable(t, gbk.Replace(attic), "it isn't valid UTF-8")
	expectUnreadable(t, strings.ReplaceAll(attic, "Lounge", "S\xe9jour"), "it isn't valid UTF-8")
}

func TestAnEscapeForHalfACharacter(t *testing.T) {
	for _, at := range regexp.MustCompile(`"(Name|From|To)": "`).FindAllStringIndex(attic, -1) {
		for _, half := range []string{`\ud83c`, `\udfe0`} {
			expectUnreadable(t, attic[:at[1]]+half+attic[at[1]:], "it isn't valid UTF-8")
		}
	}
}

func TestAListingThatEndsInAnEscape(t *testing.T) {
	const house = `\ud83c\udfe0`
	for size := range len(house) {
		reason := "unexpected EOF"
		if size >= len(`\ud83c`) {
			reason = "it isn't valid UTF-8"
		}
		expectUnreadable(t, `{"`+house[:size], reason)
	}
}

func TestNamesInUTF8(t *testing.T) {
	for written, name := range map[string]string{
		"Séjour": "Séjour", `\ud83c\udfe0`: "🏠", `\\ud83c`: `\ud83c`, `\ufffd`: "\ufffd", "\ufffd": "\ufffd",
	} {
		code, out, log := call(strings.ReplaceAll(attic, "Lounge", written))
		if code != 0 || out != strings.ReplaceAll(atticStatement, "Lounge", name) {
			t.Errorf("exit %d\n%s%s", code, out, log)
		}
	}
}

// This tries every name that's made of four of these pieces.
func TestANameIsKeptExactlyOrRefused(t *testing.T) {
	// Bytes that are never valid stand for the two halves of 🏠.
	const high, low = "\xfe", "\xff"
	type text struct{ written, meant string }
	pieces := []text{
		{"", ""}, {"é", "é"}, {`\u00e9`, "é"}, {`\ufffd`, "\ufffd"}, {`\\`, `\`}, {`\"`, `"`},
		{`\ud83c`, high}, {`\uD83C`, high}, {`\udfe0`, low}, {`\uDFE0`, low}, {"ud83c", "ud83c"}, {"udfe0", "udfe0"},
		{"\xc3", "\xc3"}, {"\xa9", "\xa9"},
	}
	var try func(name text, left int)
	try = func(name text, left int) {
		if left > 0 {
			for _, piece := range pieces {
				try(text{name.written + piece.written, name.meant + piece.meant}, left-1)
			}
			return
		}
		expectKeptOrRefused(t, name.written, strings.ReplaceAll(name.meant, high+low, "🏠"))
	}
	try(text{}, 4)
}

func TestEveryEscapeIsKeptExactlyOrRefused(t *testing.T) {
	for r := range rune(0x10000) {
		meant := string(r)
		if !utf8.ValidRune(r) {
			meant = "\xff"
		}
		expectKeptOrRefused(t, fmt.Sprintf(`\u%04x`, r), meant)
	}
	for i := range rune(0x400) {
		expectKeptOrRefused(t, fmt.Sprintf(`\u%04X\u%04X`, 0xd800+i, 0xdc00+i), string(0x10000+i<<10+i))
	}
}

// expectKeptOrRefused expects a refusal just if the name that's meant isn't valid.
func expectKeptOrRefused(t *testing.T, written, meant string) {
	t.Helper()
	input, err := readListing(strings.NewReader(`{"Rules": {}, "Home": {"Rooms": [{"Name": "` + written + `"}]}}`))
	if utf8.ValidString(meant) {
		if err != nil || input.Home.Rooms[0].Name != meant {
			t.Fatalf("%q wasn't kept: %+v, %v", written, input.Home.Rooms, err)
		}
	} else if err == nil || err.Error() != "can't read the listing: it isn't valid UTF-8" {
		t.Fatalf("%q wasn't refused: %v", written, err)
	}
}
