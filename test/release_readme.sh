#!/bin/sh
# Each program in README.md can be released, and prints what its comment says.
set -eu
. test/lib/release.sh
time_limit=240

# Saves each block of Stet as a file of its own.
awk -v prefix="$outside/example_" '
  /^```/ { file = "" }
  file { print > file }
  /^```stet/ { file = prefix (++count) ".stet" }
' README.md

for example in "$outside"/example_*.stet; do
  release "$(basename "$example" .stet)" "$(sed -n 's|.*Console\.print.*  // ||p' "$example")" < "$example"
done
