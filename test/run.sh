#!/bin/sh
# Runs the built program, $PROGRAM, in an empty folder.
set -eu

# Takes part of a message, and the arguments that should be refused with it at once.
complains() {
  message=$1
  shift
  code=0
  (ulimit -t 1; timeout 5 "$PROGRAM" "$@") 2> err || code=$?
  [ "$code" = 2 ]
  grep -q "$message" err
  [ ! -e a.wav ]
}

# Also sends standard output to the file `out`, and checks that nothing was printed.
refuses() {
  complains "$@" > out
  [ ! -s out ]
}

"$PROGRAM" --help | grep -q -- --rhythm
"$PROGRAM" --help | grep -q -- --wav
"$PROGRAM" --help | grep -q -- --sound
"$PROGRAM" --help | grep -q -- --poster

"$PROGRAM" --seed 3 > printed.svg
"$PROGRAM" --seed 3 --out saved.svg
cmp printed.svg saved.svg

refuses 'at least 2' --rivals 1

# A picture that can't be printed gets no line about sitting out.
code=0
"$PROGRAM" -r LR -r L... > /dev/full 2> err || code=$?
[ "$code" = 1 ]
[ "$(grep -c footfalls err)" = 0 ]

# These are far more workers than a screen can show, and as many as the limit allows.
"$PROGRAM" --rivals 57 --out crowd.svg
[ "$(grep -c "class='bay'" crowd.svg)" = 57 ]
"$PROGRAM" --rivals 57 --poster 57 --out poster.svg > out
[ ! -s out ]
[ "$(tail -n 1 poster.svg)" = "</svg>" ]
[ "$(grep -c "class='bay'" poster.svg)" = $((2 * 57)) ]  # on screen, and on paper
"$PROGRAM" $(yes -- '-r L.......' | head -50) --out crowd.svg
[ "$(grep -c "class='bay'" crowd.svg)" = 50 ]

# A refusal comes at once, and leaves the file alone.
for rivals in 58 1000000000000; do
  refuses 'too large' --rivals $rivals --out saved.svg
  cmp printed.svg saved.svg
done

# The longest loop that may have sound is 2,400 beats.
"$PROGRAM" -r "$(printf 'L.R.%.0s' $(seq 24))" -r "$(printf 'L.%.0s' $(seq 25))" -o a.svg --wav a.wav --sound
[ "$(wc -c < a.wav)" -eq $((44 + 2400 * 6000 * 4)) ]
grep -o 'base64,[^<]*' a.svg | cut -d, -f2 | base64 -d | cmp - a.wav
rm a.svg a.wav

# This cast would take several seconds of processor time to route.
slow="$(printf 'LR%.0s' $(seq 20000))$(printf '.%.0s' $(seq 10000))"
refuses 'too long for sound' -r LR -r "$slow" --wav a.wav
refuses 'different files' -r LR -r "$slow" --wav a.wav --out a.wav
refuses 'no such worker' -r LR -r "$slow" --poster 3

# A link or a full path doesn't make one file two, even before it exists.
ln -s . here
ln -s a.wav link.svg
for picture in "$PWD/a.wav" here/a.wav link.svg; do
  refuses 'different files' --wav a.wav --out "$picture"
done

# The sound can't go where the picture is printed.
refuses 'different files' --wav out
refuses 'different files' -n 3 --sound -w /dev/fd/1
echo kept > keep
complains 'different files' --wav keep >> keep
[ "$(cat keep)" = kept ]
