package main

import (
	"strings"
	"testing"
)

func expectUnreadable(t *testing.T, input, reason string) {
	t.Helper()
	if code, out, log := call(input); code != 2 || out != "" || log != "statement: can't read the listing: "+reason+"\n" {
		t.Errorf("exit %d, want a refusal: %s\n%s%s", code, reason, out, log)
	}
}

func TestARoomWithTwoListsOfSlopes(t *testing.T) {
	input := strings.Replace(attic, `"Height": 250}]},`, `"Height": 250}]}], "Slopes": [`, 1)
	expectUnreadable(t, input, `"Slopes" is given twice`)
}
