#!/bin/sh
# Times a finish at every stage of the steps, in an optimized build. Run it at the top of the package.
set -eu

stet build test/long_finish.stet -o tmp/long_finish
tmp/long_finish all
