#!/bin/sh
# Compares optimized builds with the plain encoder and decoder, with and without AVX-512. On a
# machine that lacks it, both builds run the same code. A longer run takes a count of scenes.
set -eu
count=${1:-20000}
folder=$(mktemp -d)
trap 'rm -rf "$folder"' EXIT

for flag in "" --no-avx512; do
  stet build reference/compare.stet $flag -o "$folder/compare"
  "$folder/compare" "$count"
done
