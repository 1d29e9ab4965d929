#!/bin/sh
# Holds optimized builds to the limits in bench/limits.stet, with and without AVX-512.
set -eu
folder=$(mktemp -d)
trap 'rm -rf "$folder"' EXIT

for flag in "" --no-avx512; do
  stet build bench/limits.stet $flag -o "$folder/limits"
  "$folder/limits"
done
