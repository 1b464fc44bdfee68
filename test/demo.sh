#!/bin/sh
# The demo sorts an empty memory, and refuses arguments that make no sense.
set -eu
mkdir -p tmp/demo
stet build demo/main.stet -o tmp/demo/wand
cd tmp/demo

./wand 0 > printed
sed -n 1p printed | grep '^sorted 0 scans in'
[ "$(sed 1d printed)" = '0 items in all' ]

for arguments in '5 0' x -1 '1 2 3' '5 4294967296'; do
  echo "wand $arguments"
  status=0
  ./wand $arguments > printed 2> errors || status=$?
  [ "$status" -eq 2 ]
  [ ! -s printed ]
  grep -q 'usage: wand' errors
done
