#!/bin/sh
# Holds the releases whose keys do arithmetic to a minute each. Run it at the top of the package, on a
# quiet machine.
set -eu

test/release_bearing.sh 60
test/release_arithmetic.sh 60
test/release_arithmetic_finish.sh 60
