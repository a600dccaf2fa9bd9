#!/bin/sh
# Ways to name an image's place that a simulated disk doesn't have. exact_saves.py tries many more.
set -eu

cp "$(dirname "$0")/../examples/lathe.grammar" g
"$PROGRAM" pack g -o image

# The limit on a file's size stands in for a full disk.
for place in saved '/dev/fd/7 7<> saved' '/dev/stdin < saved'; do
  cp image saved
  code=0
  sh -c "ulimit -f 4; \"\$PROGRAM\" pack g -o $place" > /dev/null 2> err || code=$?
  test "$code" = 2
  cmp image saved
done

# Standard error is empty again, as after a log is rotated, but its next write isn't at the start.
code=0
{ echo old >&2; : > saved; "$PROGRAM" pack g -o /dev/stderr || code=$?; } 2> saved
case $code in
  0) cmp image saved ;;
  2) test "$(grep -c LPT1 saved)" = 0 ;;
  *) exit 1 ;;
esac
