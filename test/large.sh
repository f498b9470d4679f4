#!/bin/sh
# Runs the built program on far more elements than a game has, and on very deep nesting.
set -eu

# 100,000 unnamed look-alikes in a grid. The argument is 3 for the ordinary screen, or 4 for one
# that stretches them all by a third.
grid() {
  awk -v thirds="$1" 'BEGIN {
    printf "{\"width\": %d, \"height\": 13500, \"elements\": [", 8000 * thirds
    for (i = 0; i < 100000; i++) {
      printf "%s{\"art\": \"slot\", \"rect\": [%d, %d, %d, 48]}\n", (i ? "," : ""),
        (i % 400) * 20 * thirds, int(i / 400) * 48, 16 * thirds
    }
    print "]}"
  }'
}

# Frames at the right edge of an ordinary screen. The arguments are the screen's width and the depth.
nest() {
  awk -v width="$1" -v depth="$2" 'BEGIN {
    printf "{\"width\": %d, \"height\": 1080, \"elements\": [", width
    for (i = 0; i < depth; i++) printf "{\"rect\": [1800, 0, 50, 50], \"children\": ["
    for (i = 0; i <= depth; i++) printf "]}"
  }'
}

grid 3 > a
grid 4 > b
"$PROGRAM" a b --out corrections --fixed fixed > out
test "$(tail -n 1 out)" = '100,000 faults, 100,000 corrections, 0 left to fix by hand'

nest 1920 250 > a
nest 2560 250 > b
"$PROGRAM" a b --fixed fixed > out
test "$(tail -n 1 out)" = '1 fault, 1 correction, 0 left to fix by hand'

nest 2560 100000 > b
code=0
"$PROGRAM" a b 2> err || code=$?
test "$code" = 2
grep -q 'nested too deeply' err
