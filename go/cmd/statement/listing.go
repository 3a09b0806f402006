package main

import (
	"bytes"
	"encoding/json"
	"errors"
	"fmt"
	"io"
	"reflect"
	"slices"
	"strconv"
	"strings"
	"unicode/utf16"
	"unicode/utf8"

	"floorarea"
)

type listing struct {
	Home  floorarea.Home
	Rules floorarea.Rules
}

// readListing refuses what Go's decoder would quietly drop or make up, since that would
// change the figures.
func readListing(in io.Reader) (listing, error) {
	text, err := io.ReadAll(in)
	if err != nil {
		return listing{}, unreadable("%w", err)
	}
	if !utf8.Valid(text) || hasHalfCharacter(text) {
		return listing{}, unreadable("it isn't valid UTF-8")
	}

	decoder := json.NewDecoder(bytes.NewReader(text))
	decoder.DisallowUnknownFields()

	var input listing
	err = decoder.Decode(&input)
	checker := fieldChecker{decoder: json.NewDecoder(bytes.NewReader(text))}
	if err == nil {
		_, err = checker.checkValue(reflect.TypeOf(input))
	}
	var given struct {
		places
		Rules *struct{}
	}
	if err == nil {
		err = json.NewDecoder(bytes.NewReader(text)).Decode(&given)
	}
	if err != nil {
		return listing{}, unreadable("%w", err)
	}
	if _, err := decoder.Token(); err != io.EOF {
		return listing{}, errors.New("there's more input after the listing")
	}
	if len(checker.badNulls) > 0 {
		return listing{}, unreadable("%q is null", checker.badNulls[0])
	}
	if given.Rules == nil {
		return listing{}, unreadable("it has no Rules")
	}
	return input, nil
}

func unreadable(format string, args ...any) error {
	return fmt.Errorf("can't read the listing: "+format, args...)
}

// hasHalfCharacter looks for the escape of a surrogate that isn't in a pair.
func hasHalfCharacter(text []byte) bool {
	for at := 0; at < len(text); {
		if text[at] != '\\' {
			at++
		} else if first := escapedRune(text[at:]); !utf16.IsSurrogate(first) {
			at += 2 // The next byte may be a backslash that starts no escape.
		} else if utf16.DecodeRune(first, escapedRune(text[at+escapeSize:])) != utf8.RuneError {
			at += 2 * escapeSize
		} else {
			return true
		}
	}
	return false
}

const escapeSize = len(`\u0000`)

// escapedRune returns the value of the \u escape that starts the text, or -1 if none does.
func escapedRune(text []byte) rune {
	if len(text) < escapeSize || !bytes.HasPrefix(text, []byte(`\u`)) {
		return -1
	}
	value, err := strconv.ParseUint(string(text[2:escapeSize]), 16, 16)
	if err != nil {
		return -1
	}
	return rune(value)
}

// places has a listing's corners and spots, and can only be decoded if each gives all of its
// numbers. A missing one would otherwise be read as 0.
type places struct {
	Home struct {
		Rooms []struct {
			Outline []wholeCorner
			Slopes  []struct {
				Spots []wholeSpot
				Over  []wholeCorner
			}
		}
		Openings []struct{ Outline []wholeCorner }
	}
}

type wholeCorner struct{}

func (*wholeCorner) UnmarshalJSON(text []byte) error {
	var given struct{ X, Y *int }
	if json.Unmarshal(text, &given) != nil || given.X == nil || given.Y == nil {
		return errors.New("a corner doesn't give both X and Y")
	}
	return nil
}

type wholeSpot struct{}

func (*wholeSpot) UnmarshalJSON(text []byte) error {
	var given struct{ X, Y, Height *int }
	if json.Unmarshal(text, &given) != nil || given.X == nil || given.Y == nil || given.Height == nil {
		return errors.New("a spot doesn't give all of X, Y and Height")
	}
	return nil
}

// A fieldChecker reads a listing again once it has been decoded, so it only meets known fields.
type fieldChecker struct {
	decoder  *json.Decoder
	badNulls []string // The fields whose null was read as a zero, and not as none.
}

// checkValue reads the next value, and refuses an object in it that repeats a field.
func (c *fieldChecker) checkValue(valueType reflect.Type) (isNull bool, err error) {
	first, err := c.decoder.Token()
	switch first {
	case json.Delim('{'):
		err = c.checkFields(valueType)
	case json.Delim('['):
		for err == nil && c.decoder.More() {
			_, err = c.checkValue(valueType.Elem())
		}
	default:
		return first == nil, err
	}
	if err == nil {
		_, err = c.decoder.Token()
	}
	return false, err
}

func (c *fieldChecker) checkFields(objectType reflect.Type) error {
	var fields []string
	for c.decoder.More() {
		key, err := c.decoder.Token()
		if err != nil {
			return err
		}
		field := key.(string)
		if hasField(fields, field) {
			return fmt.Errorf("%q is given twice", field)
		}
		fields = append(fields, field)

		valueType := typeOfField(objectType, field)
		isNull, err := c.checkValue(valueType)
		if err != nil {
			return err
		}
		if kind := valueType.Kind(); isNull && kind != reflect.Slice && kind != reflect.Pointer {
			c.badNulls = append(c.badNulls, field)
		}
	}
	return nil
}

func typeOfField(objectType reflect.Type, field string) reflect.Type {
	if objectType.Kind() == reflect.Pointer {
		objectType = objectType.Elem()
	}
	found, _ := objectType.FieldByNameFunc(func(name string) bool { return strings.EqualFold(name, field) })
	return found.Type
}

// hasField ignores case, as the decoder does.
func hasField(fields []string, field string) bool {
	return slices.ContainsFunc(fields, func(other string) bool { return strings.EqualFold(other, field) })
}
