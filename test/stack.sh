#!/bin/sh
# Holds the sort's stack at its size. A C library's header gives the compiler's own figure for its
# deepest call, which covers every input so long as nothing is recursive.
set -eu

check() {
  name=$1 limit=$2
  stet build --lib c "test/stack/$name.stet" -o "tmp/stack/$name"
  header="tmp/stack/$name/$name.h"
  if grep 'uses recursion' "$header"; then
    echo "$name: the sort is recursive, so its stack could grow with the input"
    exit 1
  fi

  bytes=$(sed -n "s/^#define ${name}_stet_own_stack //p" "$header")
  echo "$name: $bytes bytes of stack, and the limit is $limit"
  [ "$bytes" -le "$limit" ]
}

check small $((21 * 1024))

# Each swap of a large record has a temporary one in its function's frame. The deepest call has 60
# to 80 of those, depending on what the compiler inlines.
check wide $((21 * 1024 + 80 * 1024))
