#!/bin/sh
# Holds the releases whose keys do arithmetic to a minute each. Run it at the top of the package, on a
# quiet machine.
set -eu
export time_limit=60

test/release_bearing.sh
test/release_arithmetic.sh
