#!/bin/sh
# Runs every path of the vector code on the real instructions, with and without AVX-512: each number
# of events, each part of a description, missing values in each lane, refused batches and merges.
set -e
mkdir -p tmp
stet build tests/paths.stet -o tmp/paths-wide
stet build tests/paths.stet --no-avx512 -o tmp/paths-narrow
for paths in tmp/paths-wide tmp/paths-narrow; do
  for cores in 1 4; do
    STET_CORES=$cores "$paths"
  done
done
