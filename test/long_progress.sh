#!/bin/sh
# Checks the progress of large sorts that keep up with the scanner. That's a merge for each batch of
# scans, which takes too long unless the build is optimized.
set -eu

stet build bench/progress.stet -o tmp/progress
tmp/progress
