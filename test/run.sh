#!/bin/sh
# Runs the built program, $PROGRAM, in an empty folder.
set -eu

flue() {
  "$PROGRAM" --height 8 --diameter 150 --liner clay --insulation 0 \
    --outside 0 --gas 200 --moisture 20 "$@"
}

expect_text() {
  grep -qF -- "$2" "$1" || { echo "expected '$2' in $1, but got: $(cat "$1")"; exit 1; }
}

flue > printed
expect_text printed 'Condensation onset: 1.6 m (cell 17 of 80)'

# A million cells.
flue --height 1000 --cell 1 > printed
expect_text printed 'Wet band: 1.606 m to 1000 m'

"$PROGRAM" --help > printed
expect_text printed usage
