#!/bin/sh
# The code that users import leaves nothing for their releases to prove.
#
# A function's claim is only proved by a program that relies on it. But a `proved require`, or a
# claim below a type, is proved by every program that has any claim at all, for its own records and
# comparison, and that brings in the rest of the sort's proof. Write `require` in their place, or
# `claim if` where the condition would be slow to test.
set -eu

awk '
  /^[a-z]/ { is_below_type = /^((pub|internal|spec|unique) )*(type|data) / }
  /^ *proved require/ || (is_below_type && /^ +claim/) {
    print FILENAME ":" FNR ": an importer would have to prove this"
    count++
  }
  END { exit count > 0 }
' blocksort.stet $(find src -name '*.stet')
