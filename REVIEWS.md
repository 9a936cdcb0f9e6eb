# Reviews
Each review describes the commit that it names. Bugs 1 to 5 have since been fixed, and a file with
two loops is now refused.

## 2027-01-07, of commit 62ebf46
Three bugs were found. In the commands, `$G` is `--min-opening 5 --max-opening 30 --friction 0.4`,
and a file's lines are separated by `/`.

### What was tried
- About 350,000 random parts (stars, combs, slots and curves; turned, moved and scaled), with random
  grippers, against a separate collision check and brute-force search. That showed bugs 1 and 2. It
  found no wrong opening or reason, and no missed or better grip beyond its own rounding.
- Plates and slots that are exactly at each limit, in decimals, and steps from 1e-320 to 1e308.
- Circles, gears, spirals and split rings of up to 6,000 corners, and 5,000 parts on one core and on
  four.
- Odd text and names, repeated and cut files, links, a pipe, `--out` inside the folder, a full disk,
  and killing a run. Nothing was lost.

### Bug 1: with a step and point fingers, a finger comes down inside the part
- **Input:** `parts/a.txt` is `50 45 / 25 45 / 25 35 / 10 50 / 40 10`. Run
  `tmp/main parts $G --opening-step 5`.
- **Right answer:** a grip whose fingers stay outside the part (NOTES.md rule 11, and "Rules 1 and 3
  apply at that opening" in README.md). There's one on edges 2 and 5 with a score of 0.78253, which
  the program gives if `--clearance 0.001` is added.
- **What it did:** it exits with 0, and gives a score of 0.803908, with a contact in the inner corner
  at `[25,35.000000000001585]`. That finger comes down at `[23.266265283792226,35.24281811970096]`,
  which is 1.05 deep in solid material. With `--opening-step 1` it's inside too.
- **How often:** about 1 grasp in 70 on small random parts, with a step of 0.5, 1 or 5 and no other
  option. It wasn't seen with a finger diameter, a clearance or a corner margin.

### Bug 2: an outline that doubles back on a slant is accepted, and a finger comes down inside it
- **Input:** `parts/a.txt` is `0 0 / 80 0 / 80 80 / 0 80 / 0 30 / 5 20.5 / 14 21.4 / 0 20`. Its last
  three corners are on one line, so edge 7 runs back along edge 6, making a slit with no width. Run
  `tmp/main parts $G --finger-diameter 8 --clearance 2 --corner-margin 3`.
- **Right answer:** an unusable file and exit code 1, since README.md says that an outline can't
  touch itself. The program says that of the same shape with `10 21 / 20 22` as its sixth and seventh
  corners. If it's accepted, no finger may hit it (NOTES.md rule 11).
- **What it did:** it exits with 0, and grips edges 1 and 7, with a contact inside the slit. That
  finger comes down at `[10.517246149525718,27.079154657626557]`, so all of it is on solid material.
- **How often:** of 3,000 such outlines, with one decimal place, 1,436 were accepted. 274 got a
  grasp, and each of those had a finger inside the part.

### Bug 3: with a step, one finely drawn part takes minutes
- **Input:** a split ring of 6,000 corners, whose bore is too small for a finger at the rounded
  opening:

      awk -v n=3000 'BEGIN { for (i = 0; i < 2 * n; i++) {
        r = i < n ? 20 : 3.5; t = 0.02 + 6.24 * (i < n ? i : 2 * n - 1 - i) / (n - 1)
        printf "%.5f %.5f\n", r * cos(t), r * sin(t) } }' > parts/ring.txt
      tmp/main parts $G --finger-diameter 4 --clearance 2 --opening-step 5

- **Right answer:** "no room for the fingers", in seconds. It takes 2 seconds with no step. README.md
  says that a step is two to three times as slow, and that time grows with the square of the corners.
- **What it did:** it gave that answer after 233 seconds on four cores. With 1,000, 2,000 and 4,000
  corners it takes 0.8, 6 and 46 seconds, which grows with the cube.

### For the owner to decide
These follow NOTES.md or README.md, but could hurt a user.
- **Should a part that's drawn exactly on a step take another?** The ticket says that a multiple
  stays as it is. The plate `0 23.7 / 64 23.7 / 64 39.7 / 0 39.7` is 16 wide, but with
  `--opening-step 1` its width is 16.000000000000004 and its opening is 17. NOTES.md only mentions
  slanted parts. It happened to about 1 in 16 upright plates at decimal positions, and 2 in 5 slanted
  ones. No part lost its grip by it.
- **Should a damaged file whose name starts with a dot be reported?** `.25in-spacer.txt` with a typing
  mistake in one line is left out of the table, with no message and exit code 0.
- **Should the step have its own reason?** With `--opening-step 31` and no clearance, a plate gets
  "the jaws don't open far enough for the clearance", which points to the wrong option.
- **Should a limit that leaves no room have a tolerance?** With `--friction 0`, 84 of 200 slanted
  64 by 16 plates were called ungraspable, and 48 more were gripped far off centre. With a corner
  margin of 3, 139 of 200 slanted plates whose gripped edges are exactly 6 long got no grip.
- **Should an outline have to mark its end?** A file that's cut short can be another polygon. The
  plate `0 0 / 64 0 / 64 16 / 0 16` without its last line is gripped as a triangle, with no warning.

## 2027-01-07, a second review, of commit 71042c2
Two more bugs were found. Both are about time, and no new wrong answer was found. The program hasn't
changed since the review above, so bugs 1 to 3 are still open. `$G` and `/` are as above.

### What was tried
- About 167,000 parts drawn on a grid, full of ties and exact fits, each in five forms: as drawn,
  reversed, with extra corners along its edges, mirrored and moved, and turned. For 2,780 the forms
  differed in reason, or by over 0.0001 in score. Each of those agreed once the gripper was a hair
  tighter, and none then did better, so they're the limits with no room that NOTES.md describes.
- About 1,500,000 more, rounded as an export would round them, and up to a million from the origin,
  with frictions from 0.001 to 3, very small fingers and a `--min-opening` of 0. None panicked. A
  separate check found no finger in a part, except with bug 1's options. Timing them showed bug 4.
- Finely drawn discs, plates, gears, rings, spirals and pixel outlines, with fingers and no step.
  That showed bug 5.
- Stopping a run by a signal, pausing one for a minute, 100,000 files with 64 descriptors, a 300 MB
  stray file, private-use characters and line breaks in names, links to and within the folder, and
  `--out` as a hard link, a link to another folder or another user's file. Nothing was lost.

### Bug 4: with a step and `--min-opening 0`, a part of eight corners takes half a minute
- **Input:** a square U bracket, turned by each whole degree and written to three places:

      awk 'BEGIN { n = split("0 0 60 0 60 60 40 60 40 20 20 20 20 60 0 60", p)
        for (d = 0; d < 90; d++) for (i = 1; i < n; i += 2) {
          c = cos(d / 57.29578); s = sin(d / 57.29578); x = p[i]; y = p[i + 1]
          printf "%.3f %.3f\n", x * c - y * s, x * s + y * c > ("parts/u" d) } }'
      tmp/main parts --min-opening 0 --max-opening 16 --friction 1 --opening-step 1

- **Right answer:** the table, at once. With `--min-opening 0.001` the very same rows take 0.02
  seconds, and so does a run with no step. README.md only warns of parts with many corners.
- **What it did:** it took 58 seconds on four cores, and `u16` alone takes 27. The same folder of L
  brackets, `0 0 60 0 60 20 20 20 20 60 0 60`, takes 34.
- **How often:** often on these brackets, but not at a friction of 0.9 or 1.1. About 1 random part
  in 30,000 took from 1.5 to 15 seconds, at a friction of 0.5 or 1. It wasn't seen with a finger
  diameter, a clearance or a `--min-opening` above 0.

### Bug 5: a finely drawn part takes minutes with no step, too
- **Input:** the ring of bug 3, which blames the step. Run `tmp/main parts --min-opening 5
  --max-opening 30 --friction 0.8 --finger-diameter 4 --clearance 3.2`.
- **Right answer:** "no room for the fingers", in seconds. With `--clearance 2` it takes 2 seconds.
  README.md says that the time usually grows with the square of the corners, and its only warning of
  minutes for one part is about a step.
- **What it did:** it gave that answer after 146 seconds on four cores, and after 79 with
  `--clearance 4`. With 1,500 and 3,000 corners it takes 3 and 18 seconds, which grows with the cube.
- **It isn't only rings, or parts with no grip:** a gear of radius `12 + 1.5 cos(20t)`, with
  `$G --clearance 8`, gets its grasp after 1, 11 and 38 seconds for 2,000, 4,000 and 6,000 corners.
  With `$G` alone, the largest takes 0.2.

### For the owner to decide
These follow NOTES.md or README.md, but could hurt a user.
- **Should a file with two loops be refused?** A blank line means nothing, so a plate and its hole
  can be read as one polygon, with a slot that isn't there. Take `0 0 / 100 0 / 100 40 / 0 40`, a
  blank line, and `70 25 / 80 25 / 80 15 / 70 15`, with `$G --finger-diameter 8 --clearance 2
  --corner-margin 3`. It exits with 0, and a finger comes down at `[70,21]`, half on the real plate.
- **Should corners that differ in their last printed digit be merged?** Only those within 1e-13 of
  the part's reach are. With `$G`, the triangle `0 0 / 50 0 / 25 28` is ungraspable. Add the corner
  `24.999999 28`, and it's gripped by its tip, on an edge a millionth long, with a score of 0.912561.
  A corner margin prevents that, but a finger diameter doesn't. And the plate
  `0 0 / 64 0 / 64 16 / 0 16 / 0.000001 0` is refused as touching itself.
- **Should an empty folder replace a good table?** If FOLDER has no files, as when a share isn't
  mounted, `--out` is replaced by a table with no parts, with no message and exit code 0.
