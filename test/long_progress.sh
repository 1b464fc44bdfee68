#!/bin/sh
# Checks the progress of large sorts that keep up with the scanner. That's a merge for each batch of
# scans, which takes too long unless the build is optimized.
set -eu

stet build tests/long_progress.stet -o tmp/long_progress
tmp/long_progress
