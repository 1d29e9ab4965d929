#!/bin/sh
# Holds bench/day.stet's total of bytes to its limit. The plain encoder makes the same choice of
# copies as the real one, so comparing the two can't show that the choice has got worse.
set -eu
most=80526111
folder=$(mktemp -d)
trap 'rm -rf "$folder"' EXIT

stet build bench/day.stet -o "$folder/day"
"$folder/day" > "$folder/report"
total=$(sed -n 's/ bytes, with checksum .*//p' "$folder/report")
echo "The day took $total bytes, of $most allowed."
test "$total" -le "$most"
