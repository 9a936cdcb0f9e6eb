#!/bin/sh
# Runs the built program with sized fingers on 5,000 parts of 100 corners, which has to take under a
# minute. Most are rough stars, gears and combs, whose walls are in the way of the likeliest grips.
set -eu

mkdir parts
awk 'function corner(x, y) {
  printf "%.17g %.17g\n", x * cos(part) - y * sin(part), x * sin(part) + y * cos(part) > file
}
function polar(reach, turns) { corner(reach * cos(tau * turns), reach * sin(tau * turns)) }
BEGIN {
  srand(1)
  tau = 8 * atan2(1, 1)
  for (part = 0; part < 5000; part++) {
    file = "parts/p" part
    depth = 2 + rand() * 10
    x = 0
    for (i = 0; i < 100; i++) {
      is_high = i % 4 == 1 || i % 4 == 2
      if (part % 4 == 0) polar(20 - rand() * depth, i / 100)
      else if (part % 4 == 1) polar(is_high ? 20 : 20 - depth, i / 100)
      else if (part % 4 == 2) polar(15 + depth * cos(5 * tau * i / 100), i / 100)
      else {
        if (i % 2 == 0) x += 0.3 + rand() * depth
        corner(x, is_high ? 40 : (i == 0 || i == 99 ? 0 : 5))
      }
    }
    close(file)
  }
}'

find_grasps() { "$PROGRAM" parts --min-opening 5 --max-opening 45 --friction 0.4 "$@"; }

for fingers in '--finger-diameter 3 --clearance 2 --corner-margin 0.5' '--clearance 4' \
  '--finger-diameter 3 --clearance 2 --opening-step 2'; do
  started=$(date +%s)
  find_grasps $fingers --out table.json
  seconds=$(($(date +%s) - started))
  [ "$seconds" -lt 60 ] || { echo "$fingers: took $seconds seconds"; exit 1; }

  [ "$(grep -c '"part":' table.json)" = 5000 ]
  [ "$(grep -c '"opening":.*"fingers":' table.json)" -gt 4000 ]
done

# The last of those tables is in steps of 2, and its gripper only opens to 45.
if grep '"opening":' table.json | grep -Ev '"opening":([1-3]?[02468]|4[024]),'; then exit 1; fi
