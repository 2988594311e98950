#!/bin/sh
# A palace's number is the player's only way back to it, so every build has to give the same palace
# for it. A change to the generator, the solver, the hint search or the random numbers can swap one.
#
# The checksums cover each palace's title, rooms, book and wanted gift, as they're printed. Only
# record new ones in a commit that changes how those are drawn, and nothing else.
set -eu

# Takes the checksum, and then the palaces' numbers.
expect_palaces() {
  expected=$1
  shift
  printf 'palace %s\n' "$@" | "$PROGRAM" > out
  found=$(sed -n "/^== Palace $1:/,\$p" out | grep -E '^(==|[* ] |Wanted)' | tr -s ' ' | cksum)
  if [ "$found" != "$expected" ]; then
    echo "one of the $# palaces from $1 on has changed: $found"
    exit 1
  fi
}

expect_palaces '3310142776 3833' $(seq 1 8)
expect_palaces '4047770246 43015' $(seq 9 100)
expect_palaces '3442548661 420808' $(seq 101 1000)
expect_palaces '3146830804 2780' 65536 1000000 4294967295 4294967296 \
  9223372036854775806 9223372036854775807
