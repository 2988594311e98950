#!/bin/sh
# Plays the built program, $PROGRAM. It runs in an empty folder.
set -eu

expect_text() {
  grep -qF -- "$1" out || { echo "expected '$1', but got: $(tail -n 20 out)"; exit 1; }
}

printf '1\n2\n3\n1\n4\n' | "$PROGRAM" > out
expect_text 'You won in 5 exchanges.'

# Bytes that aren't text and a line of ten million letters don't end the game.
{ printf '\377\376\n'; head -c 10000000 /dev/zero | tr '\0' x; printf '\n1\n'; } | "$PROGRAM" > out
expect_text 'You send two peacocks'
