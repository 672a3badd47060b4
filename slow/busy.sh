#!/bin/sh
# Times votes beside overlapping reports of a million photographs. It needs four idle cores, so the
# gate doesn't run it. Run it from the package's folder.
set -eu

stet build --lib c camtrap.stet -o hosts/go/native
cd hosts/go
go test -run BusyPage -count=1 -v .
