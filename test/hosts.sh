#!/bin/sh
# Builds the library for Go, and runs the Go tests. It runs in the package's folder.
set -eu

stet build --lib c camtrap.stet -o hosts/go/native
cd hosts/go
test -z "$(gofmt -l .)"
go vet -tags probe ./...
go test -tags probe -race -short -parallel 12 -count=1 ./...
go test -run 'Million|Solar' -count=1 .
