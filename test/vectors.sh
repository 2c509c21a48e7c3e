#!/bin/sh
# The other tests run vector code a lane at a time. This compares the real instructions with the
# plain version, with and without AVX-512, on sizes that end in part of a block. The last has too
# many members to be measured in parts.
set -e
mkdir -p tmp
stet build bench/main.stet -o tmp/bench-wide
stet build bench/main.stet --no-avx512 -o tmp/bench-narrow
for bench in tmp/bench-wide tmp/bench-narrow; do
  "$bench" 1000011 30
  "$bench" 100011 51
  "$bench" 1003 2
  "$bench" 1003 10000
  "$bench" 61 20000
done
