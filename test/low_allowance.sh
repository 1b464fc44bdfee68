#!/bin/sh
# An allowance below 100 is refused: a literal when the program is built, and any other as it runs.
set -eu
mkdir -p tmp/allowance

write_program() {
  cat > tmp/allowance/main.stet <<END
import blocksort

fn main() {
  var numbers = [2, 1], sorting = blocksort.Sorting()
  _ = sorting.step(edit numbers, $1)
}
END
}

write_program 99
stet check tmp/allowance/main.stet 2>&1 | grep "error: literal-range.*Allowance"

write_program '99 + Env.args().size'
stet build tmp/allowance/main.stet -o tmp/allowance/main
tmp/allowance/main 2>&1 | grep 'not a valid Allowance'
tmp/allowance/main one_more
