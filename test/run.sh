#!/bin/sh
# Tries the built program, $PROGRAM, in an empty folder.
set -eu

printf 'teams 1\ncheckpoints S F\nstage S F\n' > plan
"$PROGRAM" plan > out
grep -qxF 'team 1 stage 1 []: S F' out

"$PROGRAM" --help | grep -q usage
