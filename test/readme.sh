#!/bin/sh
# Runs each example in README.md, and compares what it prints with the text that's shown after it.
set -e
rm -rf tmp/readme
mkdir -p tmp/readme

# Inside its own folder, the package is imported without a scope.
sed 's|^import weather/ensemble|import ensemble|' README.md | awk '
  /^```stet$/ { file = "tmp/readme/example" (++count) ".stet"; next }
  /^```text$/ { file = "tmp/readme/example" count ".txt"; next }
  /^```/ { file = "" }
  file { print > file }
'
for example in tmp/readme/*.stet; do
  stet run "$example" > tmp/readme/printed
  diff "${example%.stet}.txt" tmp/readme/printed
done
