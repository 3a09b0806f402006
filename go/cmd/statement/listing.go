package main

import (
	"bytes"
	"encoding/json"
	"errors"
	"fmt"
	"io"
	"slices"
	"strings"

	"floorarea"
)

type listing struct {
	Home  floorarea.Home
	Rules floorarea.Rules
}

// readListing refuses what Go's decoder would quietly drop, since that could make the home larger.
func readListing(in io.Reader) (listing, error) {
	var text bytes.Buffer
	decoder := json.NewDecoder(io.TeeReader(in, &text))
	decoder.DisallowUnknownFields()

	var input listing
	err := decoder.Decode(&input)
	if err == nil {
		err = checkValue(json.NewDecoder(&text))
	}
	if err != nil {
		return listing{}, fmt.Errorf("can't read the listing: %w", err)
	}
	if _, err := decoder.Token(); err != io.EOF {
		return listing{}, errors.New("there's more input after the listing")
	}
	return input, nil
}

// checkValue reads the next value, and refuses an object in it that repeats a field.
func checkValue(decoder *json.Decoder) error {
	first, err := decoder.Token()
	if _, hasParts := first.(json.Delim); !hasParts {
		return err
	}

	var fields []string
	for decoder.More() {
		if first == json.Delim('{') {
			key, err := decoder.Token()
			if err != nil {
				return err
			}
			field := key.(string)
			if hasField(fields, field) {
				return fmt.Errorf("%q is given twice", field)
			}
			fields = append(fields, field)
		}
		if err := checkValue(decoder); err != nil {
			return err
		}
	}
	_, err = decoder.Token()
	return err
}

// hasField ignores case, as the decoder does.
func hasField(fields []string, field string) bool {
	return slices.ContainsFunc(fields, func(other string) bool { return strings.EqualFold(other, field) })
}
