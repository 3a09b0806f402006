#!/bin/sh
# Builds the library, and runs the tests that call it from Go. It runs in the package's folder.
set -e

stet build floor_area.stet --lib c -o go/lib
cd go
export GOTOOLCHAIN=local GOFLAGS=-buildvcs=false
go vet ./...
go test -count=1 ./...

# A service that vendors its modules has to get all of the library's files.
package=$PWD
service=$(mktemp -d)
trap 'rm -rf "$service"' EXIT
cp cmd/statement/main.go cmd/statement/listing.go "$service"
cd "$service"
go mod init example.com/service
go mod edit -require floorarea@v0.0.0 -replace floorarea="$package"
go mod vendor
go run . < "$package/cmd/statement/testdata/attic.json" > statement.txt
diff statement.txt "$package/cmd/statement/testdata/attic.txt"
