#!/bin/sh
# Plays the built program, $PROGRAM. It runs in an empty folder.
set -eu

expect_text() {
  grep -qF -- "$1" out || { echo "expected '$1', but got: $(tail -n 20 out)"; exit 1; }
}

printf '1\n2\n3\n1\n4\n' | "$PROGRAM" > out
expect_text 'You won in 5 exchanges.'

# Bytes that aren't text and a line of ten million letters don't end the game.
{ printf '\377\376\n'; head -c 10000000 /dev/zero | tr '\0' x; printf '\n1\n'; } | "$PROGRAM" > out
expect_text 'You send two peacocks'

# A best win of a million exchanges is listed in full. In palace 11, 5 and 2 make a loop.
{ echo 3; yes '5 2' | head -n 500000; echo 5 6 4 3 7 2 4 6 4 6 4 3 7 3 2 4 3; } | tr ' ' '\n' > route
{
  printf '{"current":11,"palaces":[{"number":11,"sent":[],"hints":0,"was_nudged":false,'
  printf '"best":{"sent":[%s],"help":"hints"}}]}' "$(paste -sd, route)"
} > long
echo best | "$PROGRAM" --ledger long > out
expect_text 'exchanges, with hints.'
sed -n '/^It went:/,$p' out | grep -o '[0-9]' | cmp - route
