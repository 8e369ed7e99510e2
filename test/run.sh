#!/bin/sh
# Runs the built program, $PROGRAM, in an empty folder.
set -eu

"$PROGRAM" --help | grep -q -- --rhythm

"$PROGRAM" --seed 3 > printed.svg
"$PROGRAM" --seed 3 --out saved.svg
cmp printed.svg saved.svg

code=0
"$PROGRAM" --rivals 1 2> err || code=$?
[ "$code" = 2 ]
grep -q 'at least 2' err

# This is far more workers than a screen can show.
"$PROGRAM" --rivals 40 --out crowd.svg
[ "$(grep -c "class='bay'" crowd.svg)" = 40 ]
