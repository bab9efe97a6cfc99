#!/bin/sh
# Tries the built program, $PROGRAM, on the README's example.
set -eu
example="$(dirname "$0")/../examples/club.txt"

"$PROGRAM" "$example" > out
test "$(grep -c '^team ' out)" = 18
test "$(tail -n 2 out)" = 'Total overlap: 45
Pairs on identical courses, by stage: 0 0 0'

# The same seed gives the same draw, and another gives another.
"$PROGRAM" < "$example" | cmp - out
"$PROGRAM" "$example" --seed 2 > other
if cmp -s other out; then exit 1; fi

# Output that's lost isn't a success.
if [ -e /dev/full ]; then
  code=0
  "$PROGRAM" "$example" > /dev/full 2> err || code=$?
  test "$code" = 3
fi
