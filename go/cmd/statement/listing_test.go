package main

import (
	"fmt"
	"regexp"
	"strings"
	"testing"
)

func expectUnreadable(t *testing.T, input, reason string) {
	t.Helper()
	if code, out, log := call(input); code != 2 || out != "" || log != "statement: can't read the listing: "+reason+"\n" {
		t.Errorf("exit %d, want a refusal: %s\n%s%s", code, reason, out, log)
	}
}

func TestARoomWithTwoListsOfSlopes(t *testing.T) {
	input := strings.Replace(attic, `"Height": 250}]},`, `"Height": 250}]}], "Slopes": [`, 1)
	expectUnreadable(t, input, `"Slopes" is given twice`)
}

// Go takes all of these spellings for the same field, even the one with a long s.
func TestNoFieldMayBeGivenTwice(t *testing.T) {
	for _, at := range regexp.MustCompile(`"(\w+)":`).FindAllStringSubmatchIndex(attic, -1) {
		field := attic[at[2]:at[3]]
		for _, spelling := range []string{
			field,
			strings.ToLower(field),
			strings.ReplaceAll(field, "s", "ſ"),
			fmt.Sprintf(`\u%04x%s`, field[0], field[1:]),
		} {
			input := attic[:at[0]] + `"` + spelling + `": null, ` + attic[at[0]:]
			expectUnreadable(t, input, fmt.Sprintf("%q is given twice", field))
		}
	}
}

// JavaScript writes null for a number that it couldn't parse.
func TestACornerWithANullCoordinate(t *testing.T) {
	input := strings.Replace(attic, `{"X": 250, "Y": 820}`, `{"X": null, "Y": 820}`, 1)
	expectUnreadable(t, input, "a corner doesn't give both X and Y")
}
