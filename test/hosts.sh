#!/bin/sh
# Builds the library, and runs the tests that call it from Go. It runs in the package's folder.
set -e

stet build floor_area.stet --lib c -o go/lib
cd go
export GOTOOLCHAIN=local GOFLAGS=-buildvcs=false
go vet ./...
go test -count=1 ./...
