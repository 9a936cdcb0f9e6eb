# Reviews

## 2027-01-07, of commit 62ebf46
Three bugs were found. In the commands, `$G` is `--min-opening 5 --max-opening 30 --friction 0.4`,
and a file's lines are separated by `/`.

### What was tried
- About 350,000 random parts (stars, combs, slots and curves; turned, moved and scaled), with random
  grippers, against a separate collision check and brute-force search. That showed bugs 1 and 2. It
  found no wrong opening or reason, and no missed or better grip beyond its own rounding.
- Plates and slots that are exactly at each limit, in decimals, and steps from 1e-320 to 1e308.
- Circles, gears, spirals and split rings of up to 6,000 corners, and 5,000 parts on one core and on
  four.
- Odd text and names, repeated and cut files, links, a pipe, `--out` inside the folder, a full disk,
  and killing a run. Nothing was lost.

### Bug 1: with a step and point fingers, a finger comes down inside the part
- **Input:** `parts/a.txt` is `50 45 / 25 45 / 25 35 / 10 50 / 40 10`. Run
  `tmp/main parts $G --opening-step 5`.
- **Right answer:** a grip whose fingers stay outside the part (NOTES.md rule 11, and "Rules 1 and 3
  apply at that opening" in README.md). There's one on edges 2 and 5 with a score of 0.78253, which
  the program gives if `--clearance 0.001` is added.
- **What it did:** it exits with 0, and gives a score of 0.803908, with a contact in the inner corner
  at `[25,35.000000000001585]`. That finger comes down at `[23.266265283792226,35.24281811970096]`,
  which is 1.05 deep in solid material. With `--opening-step 1` it's inside too.
- **How often:** about 1 grasp in 70 on small random parts, with a step of 0.5, 1 or 5 and no other
  option. It wasn't seen with a finger diameter, a clearance or a corner margin.

### Bug 2: an outline that doubles back on a slant is accepted, and a finger comes down inside it
- **Input:** `parts/a.txt` is `0 0 / 80 0 / 80 80 / 0 80 / 0 30 / 5 20.5 / 14 21.4 / 0 20`. Its last
  three corners are on one line, so edge 7 runs back along edge 6, making a slit with no width. Run
  `tmp/main parts $G --finger-diameter 8 --clearance 2 --corner-margin 3`.
- **Right answer:** an unusable file and exit code 1, since README.md says that an outline can't
  touch itself. The program says that of the same shape with `10 21 / 20 22` as its sixth and seventh
  corners. If it's accepted, no finger may hit it (NOTES.md rule 11).
- **What it did:** it exits with 0, and grips edges 1 and 7, with a contact inside the slit. That
  finger comes down at `[10.517246149525718,27.079154657626557]`, so all of it is on solid material.
- **How often:** of 3,000 such outlines, with one decimal place, 1,436 were accepted. 274 got a
  grasp, and each of those had a finger inside the part.

### Bug 3: with a step, one finely drawn part takes minutes
- **Input:** a split ring of 6,000 corners, whose bore is too small for a finger at the rounded
  opening:

      awk -v n=3000 'BEGIN { for (i = 0; i < 2 * n; i++) {
        r = i < n ? 20 : 3.5; t = 0.02 + 6.24 * (i < n ? i : 2 * n - 1 - i) / (n - 1)
        printf "%.5f %.5f\n", r * cos(t), r * sin(t) } }' > parts/ring.txt
      tmp/main parts $G --finger-diameter 4 --clearance 2 --opening-step 5

- **Right answer:** "no room for the fingers", in seconds. It takes 2 seconds with no step. README.md
  says that a step is two to three times as slow, and that time grows with the square of the corners.
- **What it did:** it gave that answer after 233 seconds on four cores. With 1,000, 2,000 and 4,000
  corners it takes 0.8, 6 and 46 seconds, which grows with the cube.

### For the owner to decide
These follow NOTES.md or README.md, but could hurt a user.
- **Should a part that's drawn exactly on a step take another?** The ticket says that a multiple
  stays as it is. The plate `0 23.7 / 64 23.7 / 64 39.7 / 0 39.7` is 16 wide, but with
  `--opening-step 1` its width is 16.000000000000004 and its opening is 17. NOTES.md only mentions
  slanted parts. It happened to about 1 in 16 upright plates at decimal positions, and 2 in 5 slanted
  ones. No part lost its grip by it.
- **Should a damaged file whose name starts with a dot be reported?** `.25in-spacer.txt` with a typing
  mistake in one line is left out of the table, with no message and exit code 0.
- **Should the step have its own reason?** With `--opening-step 31` and no clearance, a plate gets
  "the jaws don't open far enough for the clearance", which points to the wrong option.
- **Should a limit that leaves no room have a tolerance?** With `--friction 0`, 84 of 200 slanted
  64 by 16 plates were called ungraspable, and 48 more were gripped far off centre. With a corner
  margin of 3, 139 of 200 slanted plates whose gripped edges are exactly 6 long got no grip.
- **Should an outline have to mark its end?** A file that's cut short can be another polygon. The
  plate `0 0 / 64 0 / 64 16 / 0 16` without its last line is gripped as a triangle, with no warning.
