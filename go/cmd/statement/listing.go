package main

import (
	"bytes"
	"encoding/json"
	"errors"
	"fmt"
	"io"
	"slices"
	"strings"

	"floorarea"
)

type listing struct {
	Home  floorarea.Home
	Rules floorarea.Rules
}

// readListing refuses what Go's decoder would quietly drop or make up, since that would
// change the figures.
func readListing(in io.Reader) (listing, error) {
	var text bytes.Buffer
	decoder := json.NewDecoder(io.TeeReader(in, &text))
	decoder.DisallowUnknownFields()

	var input listing
	err := decoder.Decode(&input)
	if err == nil {
		err = checkValue(json.NewDecoder(bytes.NewReader(text.Bytes())))
	}
	if err == nil {
		err = json.NewDecoder(&text).Decode(&places{})
	}
	if err != nil {
		return listing{}, fmt.Errorf("can't read the listing: %w", err)
	}
	if _, err := decoder.Token(); err != io.EOF {
		return listing{}, errors.New("there's more input after the listing")
	}
	return input, nil
}

// places has a listing's corners and spots, and can only be decoded if each gives all of its
// numbers. A missing one would otherwise be read as 0.
type places struct {
	Home struct {
		Rooms []struct {
			Outline []wholeCorner
			Slopes  []struct {
				Spots []wholeSpot
				Over  []wholeCorner
			}
		}
		Openings []struct{ Outline []wholeCorner }
	}
}

type wholeCorner struct{}

func (*wholeCorner) UnmarshalJSON(text []byte) error {
	var given struct{ X, Y *int }
	if json.Unmarshal(text, &given) != nil || given.X == nil || given.Y == nil {
		return errors.New("a corner doesn't give both X and Y")
	}
	return nil
}

type wholeSpot struct{}

func (*wholeSpot) UnmarshalJSON(text []byte) error {
	var given struct{ X, Y, Height *int }
	if json.Unmarshal(text, &given) != nil || given.X == nil || given.Y == nil || given.Height == nil {
		return errors.New("a spot doesn't give all of X, Y and Height")
	}
	return nil
}

// checkValue reads the next value, and refuses an object in it that repeats a field.
func checkValue(decoder *json.Decoder) error {
	first, err := decoder.Token()
	if _, hasParts := first.(json.Delim); !hasParts {
		return err
	}

	var fields []string
	for decoder.More() {
		if first == json.Delim('{') {
			key, err := decoder.Token()
			if err != nil {
				return err
			}
			field := key.(string)
			if hasField(fields, field) {
				return fmt.Errorf("%q is given twice", field)
			}
			fields = append(fields, field)
		}
		if err := checkValue(decoder); err != nil {
			return err
		}
	}
	_, err = decoder.Token()
	return err
}

// hasField ignores case, as the decoder does.
func hasField(fields []string, field string) bool {
	return slices.ContainsFunc(fields, func(other string) bool { return strings.EqualFold(other, field) })
}
