#!/bin/sh
# Runs a whole year, and compares every report, to its last digit, with a saved digest. That should
# change only when a rule does, and never for a tuning.
set -e
mkdir -p tmp
stet build bench/year.stet -o tmp/year-wide
stet build bench/year.stet --no-avx512 -o tmp/year-narrow
for year in tmp/year-wide tmp/year-narrow; do
  for cores in 1 2 4; do
    test "$(STET_CORES=$cores "$year" 1 61)" = "digest 7770091798272405194"
    test "$(STET_CORES=$cores "$year" 1 61 described)" = "digest 8921572591116460125"
  done
done
