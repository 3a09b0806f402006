package main

import (
	"bytes"
	"cmp"
	"encoding/json"
	"errors"
	"fmt"
	"io"
	"reflect"
	"slices"
	"strconv"
	"strings"
	"unicode/utf16"
	"unicode/utf8"

	"floorarea"
)

type listing struct {
	Home  floorarea.Home
	Rules floorarea.Rules
}

// readListing refuses what Go's decoder would quietly drop or make up, since that would
// change the figures. Of several faults, it names the one that comes first here.
func readListing(in io.Reader) (listing, error) {
	text, err := io.ReadAll(in)
	if err != nil {
		return listing{}, unreadable("%w", err)
	}
	if !utf8.Valid(text) || hasHalfCharacter(text) {
		return listing{}, unreadable("it isn't valid UTF-8")
	}

	var input listing
	decoder := json.NewDecoder(bytes.NewReader(text))
	decoder.DisallowUnknownFields()
	if err := decoder.Decode(&input); err != nil {
		return listing{}, unreadable("%w", err)
	}

	switch found := findSlips(text); {
	case found.repeatedField != "":
		return listing{}, unreadable("%q is given twice", found.repeatedField)
	case found.missingNumber != "":
		return listing{}, unreadable("%s", found.missingNumber)
	case hasMoreInput(decoder):
		return listing{}, errors.New("there's more input after the listing")
	case found.nullField != "":
		return listing{}, unreadable("%q is null", found.nullField)
	case found.lacksRules:
		return listing{}, unreadable("it has no Rules")
	}
	return input, nil
}

func unreadable(format string, args ...any) error {
	return fmt.Errorf("can't read the listing: "+format, args...)
}

func hasMoreInput(decoder *json.Decoder) bool {
	_, err := decoder.Token()
	return err != io.EOF
}

// hasHalfCharacter looks for the escape of a surrogate that isn't in a pair.
func hasHalfCharacter(text []byte) bool {
	for at := 0; at < len(text); {
		if text[at] != '\\' {
			at++
		} else if first := escapedRune(text[at:]); !utf16.IsSurrogate(first) {
			at += 2 // The next byte may be a backslash that starts no escape.
		} else if utf16.DecodeRune(first, escapedRune(text[at+escapeSize:])) != utf8.RuneError {
			at += 2 * escapeSize
		} else {
			return true
		}
	}
	return false
}

const escapeSize = len(`\u0000`)

// escapedRune returns the value of the \u escape that starts the text, or -1 if none does.
func escapedRune(text []byte) rune {
	if len(text) < escapeSize || !bytes.HasPrefix(text, []byte(`\u`)) {
		return -1
	}
	value, err := strconv.ParseUint(string(text[2:escapeSize]), 16, 16)
	if err != nil {
		return -1
	}
	return rune(value)
}

// slips are the faults that Go's decoder lets through. Each is the first of its kind in the text.
type slips struct {
	repeatedField string // A field that its object has already given.
	missingNumber string // The complaint about a corner or a spot that lacks one of its numbers.
	nullField     string // A field whose null was read as a zero, and not as none.
	lacksRules    bool
}

// findSlips reads a listing again once it has been decoded, so it only meets known fields, and
// values of the right types.
func findSlips(text []byte) slips {
	finder := slipFinder{decoder: json.NewDecoder(bytes.NewReader(text))}
	finder.readValue(reflect.TypeFor[listing]())
	return finder.slips
}

type slipFinder struct {
	slips
	decoder *json.Decoder
}

func (f *slipFinder) readValue(valueType reflect.Type) (isNull bool) {
	var given []string
	first := f.next()
	switch first {
	case json.Delim('{'):
		given = f.readFields(valueType)
	case json.Delim('['):
		for f.more() {
			f.readValue(valueType.Elem())
		}
	}

	switch valueType {
	case reflect.TypeFor[floorarea.Point]():
		if len(given) < valueType.NumField() {
			f.missingNumber = cmp.Or(f.missingNumber, "a corner doesn't give both X and Y")
		}
	case reflect.TypeFor[floorarea.Spot]():
		if len(given) < valueType.NumField() {
			f.missingNumber = cmp.Or(f.missingNumber, "a spot doesn't give all of X, Y and Height")
		}
	case reflect.TypeFor[listing]():
		f.lacksRules = !hasField(given, "Rules")
	}
	return first == nil
}

// readFields reads the rest of an object, and returns its fields that aren't null.
func (f *slipFinder) readFields(objectType reflect.Type) (given []string) {
	var nulls []string
	for f.more() {
		field := f.next().(string)
		if hasField(given, field) || hasField(nulls, field) {
			f.repeatedField = field
			break
		}

		valueType := typeOfField(objectType, field)
		if isNull := f.readValue(valueType); !isNull {
			given = append(given, field)
			continue
		}
		nulls = append(nulls, field)
		if kind := valueType.Kind(); kind != reflect.Slice && kind != reflect.Pointer {
			f.nullField = cmp.Or(f.nullField, field)
		}
	}
	return given
}

// more reports whether to read on in the current object or list, and steps past its end.
func (f *slipFinder) more() bool {
	if f.repeatedField != "" {
		return false // No other slip is named before this one, so the search is over.
	}
	if !f.decoder.More() {
		f.next()
		return false
	}
	return true
}

func (f *slipFinder) next() json.Token {
	token, err := f.decoder.Token()
	if err != nil {
		panic(err) // The same text has just been decoded without an error.
	}
	return token
}

func typeOfField(objectType reflect.Type, field string) reflect.Type {
	if objectType.Kind() == reflect.Pointer {
		objectType = objectType.Elem()
	}
	found, _ := objectType.FieldByNameFunc(func(name string) bool { return strings.EqualFold(name, field) })
	return found.Type
}

// hasField ignores case, as the decoder does.
func hasField(fields []string, field string) bool {
	return slices.ContainsFunc(fields, func(other string) bool { return strings.EqualFold(other, field) })
}
