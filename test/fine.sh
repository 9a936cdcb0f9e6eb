#!/bin/sh
# Runs the built program on single, finely drawn parts, where walls block most of the likely grips.
set -eu

# Writes a part of this shape, with this many corners, to parts/part.
draw() {
  awk -v shape="$1" -v count="$2" '
  function polar(reach, angle) { printf "%.5f %.5f\n", reach * cos(angle), reach * sin(angle) }
  function along_fork(sides,  x, y, k, part) {
    split("0 23 23 13 13 10 10 0 0", x); split("0 0 60 60 10 10 60 60 0", y)
    k = int(sides) + 1; part = sides - int(sides)
    printf "%.5f %.5f\n", x[k] + (x[k + 1] - x[k]) * part, y[k] + (y[k + 1] - y[k]) * part
  }
  BEGIN {
    for (i = 0; i < count; i++) {
      round = 8 * atan2(1, 1) * i / count
      is_outer = i < count / 2
      way = (is_outer ? i : count - 1 - i) / (count / 2 - 1)
      if (shape == "ring") polar(is_outer ? 20 : 3.5, 0.02 + 6.24 * way)
      if (shape == "gear") polar(12 + 1.5 * cos(20 * round), round)
      if (shape == "spiral") polar((is_outer ? 10 : 4) + 20 * way, 15 * way)
      if (shape == "fork") along_fork(8 * i / count)
    }
  }' > parts/part
}

# Writes the table, and sets `spent` to the milliseconds that all cores spent on it. Unlike the time
# on the clock, that hardly depends on what else is running.
find_grasp() {
  (timeout 120 "$PROGRAM" parts --min-opening 5 --max-opening 30 "$@" > table && times) > usage
  spent=$(awk -F '[ms]' 'NR == 2 { printf "%d", 60000 * $1 + 1000 * $2 }' usage)
}

# Each of these should take a second or two on four cores.
expect_row() {
  expected=$1
  shift
  find_grasp "$@"
  [ "$spent" -lt 30000 ] || { echo "$*: took $spent ms"; exit 1; }
  grep -qF "$expected" table || { echo "$*: expected $expected in $(cat table)"; exit 1; }
}

mkdir parts
draw ring 4000
expect_row 'no room for the fingers' --friction 0.4 --finger-diameter 4 --clearance 2 \
  --opening-step 5
expect_row 'no room for the fingers' --friction 0.8 --finger-diameter 4 --clearance 3.2
draw gear 6000
expect_row '"score":0.582769,"edges":[370,5630]' --friction 0.4 --clearance 8

# Whatever the shape and the fingers, the time grows with the square of the corners. So four times
# as many take about 16 times as long, where the cube would be 64.
for shape in ring gear spiral fork; do
  for fingers in '--clearance 8' '--opening-step 15' '--finger-diameter 4 --clearance 3.2' \
    '--finger-diameter 1 --clearance 1 --corner-margin 1 --opening-step 10'; do
    draw $shape 800
    find_grasp --friction 0.4 $fingers
    coarse=$spent
    draw $shape 3200
    find_grasp --friction 0.4 $fingers
    [ "$spent" -lt $((32 * coarse + 1000)) ] ||
      { echo "$shape, $fingers: $coarse ms for 800 corners, and $spent ms for 3,200"; exit 1; }
  done
done
