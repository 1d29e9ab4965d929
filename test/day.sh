#!/bin/sh
# Holds bench/day.stet to its checksum without blocks, and to its total of bytes with them. The
# plain encoder makes the same choice of copies as the real one, so comparing the two can't show
# that the choice has got worse.
set -eu
most_with_blocks=69912596
folder=$(mktemp -d)
trap 'rm -rf "$folder"' EXIT

stet build bench/day.stet -o "$folder/day"

# A host that doesn't allow blocks gets the very bytes that it got before there were any.
"$folder/day" > "$folder/report"
grep 'with checksum cd54a60e085d908f$' "$folder/report"

"$folder/day" --blocks > "$folder/report"
total=$(sed -n 's/ bytes, with checksum .*//p' "$folder/report")
echo "With blocks it took $total bytes, of $most_with_blocks allowed."
test "$total" -le "$most_with_blocks"
