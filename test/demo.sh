#!/bin/sh
# Runs the demo as a user would, with no names, several, and one that it doesn't know.
set -eu

scratch=$(mktemp -d)
trap 'rm -rf "$scratch"' EXIT
stet build demo/main.stet --dev -o "$scratch/chart" > /dev/null

bold_names() {
  "$scratch/chart" "$@" > "$scratch/chart.svg"
  sed -n 's/.*"bold">\([A-Za-z]*\)<.*/\1/p' "$scratch/chart.svg" | tr '\n' ' '
}

test "$(bold_names)" = ""
test "$(bold_names Limes Quinces Apples Limes)" = "Apples Limes Quinces "

status=0
"$scratch/chart" Limes Turnips > "$scratch/chart.svg" 2> "$scratch/error.txt" || status=$?
test "$status" = 2
test ! -s "$scratch/chart.svg"
grep -q 'choose one of these names' "$scratch/error.txt"
