#!/bin/sh
# Runs the built program on far more elements than a game has, and on very deep nesting.
set -eu

# 100,000 unnamed look-alikes in a grid. The argument is 3 for the ordinary screen, or 4 for one
# that stretches them all by a third.
grid() {
  awk -v thirds="$1" 'BEGIN {
    printf "{\"width\": %d, \"height\": 13500, \"elements\": [", 8000 * thirds
    for (i = 0; i < 100000; i++) {
      printf "%s{\"art\": \"slot\", \"rect\": [%d, %d, %d, 48]}\n", (i ? "," : ""),
        (i % 400) * 20 * thirds, int(i / 400) * 48, 16 * thirds
    }
    print "]}"
  }'
}

# 100,000 hidden or shown elements in a line. The arguments are the screen's width, the steps across
# and down from each to the next, and whether they're visible.
line() {
  awk -v width="$1" -v across="$2" -v down="$3" -v visible="$4" 'BEGIN {
    printf "{\"width\": %d, \"height\": 1080, \"elements\": [", width
    for (i = 0; i < 100000; i++) {
      printf "%s{\"rect\": [%d, %d, 10, 10], \"visible\": %s}\n", (i ? "," : ""),
        -i * across, i * down, visible
    }
    print "]}"
  }'
}

# This takes a second or two, but minutes if every two elements are compared.
expect_quick_line() {
  line 1920 "$@" > a
  line 2560 "$@" > b
  timeout 40 "$PROGRAM" a b > out
  test "$(tail -n 1 out)" = '0 faults, 0 corrections, 0 left to fix by hand'
}

# Frames at the right edge of an ordinary screen. The arguments are the screen's width and the depth.
nest() {
  awk -v width="$1" -v depth="$2" 'BEGIN {
    printf "{\"width\": %d, \"height\": 1080, \"elements\": [", width
    for (i = 0; i < depth; i++) printf "{\"rect\": [1800, 0, 50, 50], \"children\": ["
    for (i = 0; i <= depth; i++) printf "]}"
  }'
}

grid 3 > a
grid 4 > b
"$PROGRAM" a b --out corrections --fixed fixed > out
test "$(tail -n 1 out)" = '100,000 faults, 100,000 corrections, 0 left to fix by hand'

# The 101 columns around the middle are within 1000 pixels of their places.
timeout 60 "$PROGRAM" a b --skip 1000 --out corrections --fixed fixed > out
test "$(tail -n 1 out)" = '100,000 faults, 74,750 corrections, 37,750 left to fix by hand'
test "$(grep -c element corrections)" = 74750

# With 100 choices. They ignore the 11,111 labels that start with #9, and give the rest an anchor.
awk 'BEGIN {
  printf "[{\"element\": \"*\", \"across\": \"natural\", \"down\": \"natural\"}"
  for (i = 0; i < 98; i++) printf ",{\"element\": \"#*%d*(s*t)\", \"across\": \"left\"}\n", i
  print ",{\"element\": \"#9*\", \"ignore\": true}]"
}' > choices
timeout 60 "$PROGRAM" a b --choices choices --out corrections --fixed fixed > out
test "$(tail -n 1 out)" = '88,889 faults, 88,889 corrections, 0 left to fix by hand'

# The grid in a root with four zeros, with every third slot hidden, and its artwork in a folder.
disguise() {
  sed -e 's/"elements": \[/&{"rect": [0, 0, 0, 0], "children": [/' -e 's/^]}$/]}]}/' \
    -e 's|"slot"|"ui/slot"|' |
    awk 'NR % 3 == 2 { sub(/"art"/, "\"visible\": false, &") } { print }'
}

disguise < a > c
disguise < b > d
echo '[{"element": "*/*(ui/*)", "across": "natural"}]' > choices
timeout 60 "$PROGRAM" c d --choices choices --fixed fixed > out
test "$(grep -c 'across center' out)" = 100000
test "$(tail -n 1 out)" = '100,000 faults, 100,000 corrections, 0 left to fix by hand'

# The same grid at 150%, in the corner of a screen that's twice as large.
awk 'BEGIN {
  printf "{\"width\": 48000, \"height\": 27000, \"elements\": ["
  for (i = 0; i < 100000; i++) {
    printf "%s{\"art\": \"slot\", \"rect\": [%d, %d, 72, 72]}\n", (i ? "," : ""),
      (i % 400) * 90, int(i / 400) * 72
  }
  print "]}"
}' > b
"$PROGRAM" a b --scale 150 > out
test "$(tail -n 1 out)" = '0 faults, 0 corrections, 0 left to fix by hand'

# A long list and a long row, shown and hidden, and then a pool of hidden spares in one place.
for visible in true false; do
  expect_quick_line 0 10 $visible
  expect_quick_line 10 0 $visible
done
expect_quick_line 0 0 false

nest 1920 250 > a
nest 2560 250 > b
"$PROGRAM" a b --fixed fixed > out
test "$(tail -n 1 out)" = '1 fault, 1 correction, 0 left to fix by hand'

nest 2560 100000 > b
code=0
"$PROGRAM" a b 2> err || code=$?
test "$code" = 2
grep -q 'nested too deeply' err
