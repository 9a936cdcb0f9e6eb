#!/bin/sh
# Runs the built program on a large folder: 3,000 parts, a disc of 10,000 corners on which thousands
# of pairs are equally good, and a fan whose only grip is on its handle, after 5,000 other edges.
# The table must be whole, and the same on any number of cores.
set -eu

mkdir parts
awk 'BEGIN {
  srand(1)
  tau = 8 * atan2(1, 1)
  for (part = 0; part < 3000; part++) {
    file = "parts/p" part
    corners = 4 + int(rand() * 60)
    stretch = 0.5 + rand() * 2
    for (i = 0; i < corners; i++) {
      reach = 30 - rand() * 10
      print stretch * reach * cos(tau * i / corners), reach * sin(tau * i / corners) > file
    }
    close(file)
  }
  for (i = 0; i < 10000; i++)
    printf "%.17g %.17g\n", 20 * cos(tau * i / 10000), 20 * sin(tau * i / 10000) > "parts/disc"
  for (i = 0; i < 5000; i++)
    printf "%.17g %.17g\n", 100 * cos(tau * i / 9998), 100 * sin(tau * i / 9998) > "parts/fan"
  print "-100 -50\n-5 -50\n-5 -90\n5 -90\n5 -50\n100 -50" > "parts/fan"
}'

for cores in 1 4; do
  STET_CORES=$cores "$PROGRAM" parts --min-opening 5 --max-opening 45 --friction 0.5 --out "$cores.json"
done
cmp 1.json 4.json

sed -n 's/.*"part":"\([^"]*\)".*/\1/p' 4.json > listed
LC_ALL=C ls parts | diff - listed
grep -qF '"part":"disc","score":1,"edges":[1,5001]' 4.json
grep -q '"part":"fan",.*"edges":\[5002,5004\]' 4.json

# Millions of the disc's pairs fit the jaws, and none fits their last step.
mkdir alone
cp parts/disc alone/
timeout 60 "$PROGRAM" alone --min-opening 5 --max-opening 45 --friction 0.4 --opening-step 12 > table
grep -qF "the jaws don't open far enough" table
