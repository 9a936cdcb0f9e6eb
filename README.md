# Antipodal Grasp Finder

Finds the best two-finger grasp for each flat part in a folder of outlines, and writes the table
that a robot cell loads at startup. It examines the parts at once, on all cores.

    stet build
    tmp/main examples --min-opening 5 --max-opening 30 --friction 0.4

prints

    {"gripper":{"min_opening":5,"max_opening":30,"friction":0.4},"parts":[
    {"status":"grasp","part":"bracket.txt","score":0.863354,"edges":[1,3],"contacts":[[22,0],[22,20]],"width":20,"offset":12,"tilt_degrees":0},
    {"status":"grasp","part":"plate.txt","score":1,"edges":[1,3],"contacts":[[40,0],[40,20]],"width":20,"offset":0,"tilt_degrees":0},
    {"status":"ungraspable","part":"triangle.txt","reason":"no contact pair fits the friction cone and the opening range"}
    ]}

Add `--out table.json` to save the table instead. That replaces the file in one step.

**An empty folder replaces a saved table** with one that has no parts, with no message and exit code
0. So if the folder is on a share, check first that it's mounted.

## Outlines
Each file is one part. It has a corner on each line, as `x y` or `x,y`, going round in either
direction, and `#` starts a comment. Use the same unit as for the opening range. The polygon may be
concave, but can't touch or cross itself. Edge n runs from the file's nth corner to the next.

An outline that misses itself only by rounding counts as touching. That's when a corner's distance
from any edge but its own two is at most 1e-13 times the farthest corner's distance from the origin,
so a gap of 1e-11 on a part that reaches 100 from there.

**Holes aren't supported.** Blank lines split a file's corners into groups, and a line with a
comment isn't blank. If two or more groups have at least three corners each, the file is unusable,
with the reason "more than one loop of corners". Loops with no blank line between them can't be told
from one, so a finger could come down on the real part. Leave holes out of the file.

**A file that's cut short can be read as another part,** since nothing marks an outline's end. A
rectangle that has lost its last line is gripped as a triangle, with no warning.

## Grips and scores
A contact can be anywhere on an edge. A pair is accepted if both edges' inward normals are within
arctan(friction) of the line between the contacts, and the distance between them is in the opening
range. Its score, from 0 to 1, is the mean of:

- **how centred it is:** 1 - offset / radius. The offset is from the middle of the grip to the
  part's centre of area, and the radius is from that centre to the farthest corner.
- **how square it is:** 1 - tilt / arctan(friction). The tilt is the larger of the two angles
  between a normal and the jaw line.

## Fingers
By default the fingers are points that can go anywhere. Three options, each a length in the
outlines' unit, give them a size and room:

| Option | Meaning |
|-|-|
| `--finger-diameter D` | Each finger is round. When closed, its centre is D/2 straight out from its contact. |
| `--clearance C` | Each finger comes down C further out, parallel to the jaw line, and closes in a straight line. |
| `--corner-margin M` | Room for a part that lies a little out of place. |

A grip then has to meet these rules too. Each includes its limit.

| Rule | The reason, if it's the first to leave no grip |
|-|-|
| 1. The width plus 2C is at most `--max-opening`. `--min-opening` applies to the width alone. | the jaws don't open far enough for the clearance |
| 2. For M each way along the outline from each contact, the outline runs within 25 degrees of that contact's edge. | every grip is too near a corner |
| 3. Neither finger overlaps the part or the other finger, from coming down to closing. They may touch. | no room for the fingers |

A part gets its best grip among those that meet every rule. **The search may miss a grip only where
the rules leave it less than a thousandth of the part's radius to move in.** An example is a slanted
edge that's exactly 2M long.

If any of the three is above 0, `gripper` ends with them, and a grasp's row ends with `opening`, the
width plus 2C, and `fingers`, the two centres where they come down, in the contacts' order. With
`--finger-diameter 8 --clearance 2 --corner-margin 3`, the plate's row above ends

    "tilt_degrees":0,"opening":24,"fingers":[[40,-6],[40,26]]}

## Opening in steps
If the gripper's controller only takes whole steps, give their length as `--opening-step S`. It's 0
by default, which means no steps. If it's above 0:

- A row's `opening` is the smallest whole multiple of S that's at least the width plus 2C. It's
  written as an exact decimal, so three steps of 0.1 are `0.3`.
- Each finger comes down half of the extra further out, parallel to the jaw line, and `fingers`
  gives those places. The contacts, width, offset, tilt and score aren't rounded to the step.
- **Rules 1 and 3 apply at that opening.** It's at most `--max-opening`, and the fingers have room
  all the way in from it. So a step can give a part another grip, or leave it none, with that rule's
  reason.
- `gripper` ends with the three options above and then `opening_step`, and a grasp's row has
  `opening` and `fingers`, even if those three are 0.

With `--opening-step 5` as well, the plate's row ends

    "tilt_degrees":0,"opening":25,"fingers":[[40,-6.5],[40,26.5]]}

## Exit codes
| Code | Meaning |
|-|-|
| 0 | The table was written. It may have ungraspable parts. |
| 1 | The table was written, but some files were unusable. They're in it as ungraspable, and are named on standard error. |
| 2 | The command line is wrong, or the folder couldn't be read. Nothing was written. |
| 3 | The table couldn't be finished or written. |
| 141 | Whatever was reading the printed table closed the pipe. |

## What's proved, and what's tested
The proofs are about 64-bit floats, and about runs that finish. They assume that Stet's libraries
keep their own claims.

**It's only partly proved that the fingers miss the part, and it isn't proved that a part gets its
best grip.**

Proved:
- **Outlines.** Once a file's corners are read, its edges are the sides between them, each with its
  own number. Each normal is at right angles to its edge, on the side that the polygon's signed area
  says is the inside.
- **Grasps.** A pair of contacts is accepted if, and only if, it meets all of these:
  - Both contacts are on their edges, to within rounding, and each is on the inner side of the
    other's edge by more than rounding.
  - Both edges' normals are in the friction cone, and the width is in the opening range.
  - The width plus twice the clearance is at most `--max-opening`. With a step, rounding that up
    gives an opening.
  - For the corner margin each way from a contact, the outline runs within 25 degrees of its edge.
  - Both fingers pass the program's test for room, against the part and each other.
- **Fingers.** If a finger has a size or any way to travel, its centre doesn't come down inside the
  part by more than rounding. Inside means that a ray from there crosses the outline an odd number
  of times. The test for room asks the same at some places on its way in. That those places are
  enough is only tested.
- **Steps.** With a step, a grasp's opening is the fewest whole steps that cover the width plus twice
  the clearance, and is at most `--max-opening`. The width is the one in the row, which rounding can
  put a hair above the one that was drawn. So a part that's drawn exactly on a step may take one more.
- **No pair is forgotten.** The search is split into jobs. Every pair of a part's edges is in exactly
  one, and every job is run and reports its grip, if it has one, once. That grip is as good as what
  the search finds on each of the job's pairs, unless a quick estimate rules the pair out.
- **The table.** An entry only ever changes to a strictly better score, and a part ends with the best
  that was reported for it. The order of the reports doesn't matter.
- **Rows.** Loading skips only subfolders, and hidden files that it tried and couldn't use. Every
  loaded part gets one row, under its name. The row is a grasp exactly when the search found one,
  with the command line's gripper, and has that grasp's edges, contacts, width, offset, tilt and
  score. If any finger option or a step is above 0, it also has an opening that the jaws can reach,
  and the very fingers that were tested for room.
- **Reasons.** A usable part with no grasp has a reason, which names the first rule under which the
  search finds no grip.
- **Files.** Files are only read, apart from one call to save or print, after the search has
  succeeded.

Checked on every run:
- The proofs can't follow a report from its job to the table. So as each arrives, the program checks
  that it's on its own part's edges, is by the right gripper, keeps the corner margin and passes the
  test for room, and stops the run if not. It's proved that no entry gets past that check.

Only tested:
- That the search finds the best grip on a pair of edges, and that the estimates never rule out a
  better one, and so that a part with a grip isn't called ungraspable, or given the wrong reason.
  They're compared with grids of contacts, and with grips that are at or near the gripper's limits,
  on random parts, to a millionth of a score. A grip may be missed where a limit leaves no room on
  either side (NOTES.md), or where it has less than a thousandth of the part's radius to move in.
- That the test for room finds every overlap, even within rounding of a corner or in a hairline
  slit. It's compared with a model that measures how deep a finger gets, and so are printed fingers.
- With a step, that a row's `fingers` are where the fingers really are at its `opening`, that the
  opening's digits are written correctly, and that rounding up only refuses an opening that's past
  `--max-opening`.
- That "the jaws don't open far enough for the clearance" is the reason just when rule 1 is the first
  to leave no grip.
- That each job's report reaches the table as it was sent, whatever order the tasks run in, and that
  an interrupted search gives no table.
- That each of FOLDER's files is loaded once, in order and under its own name. Reading its corners,
  merging those that differ only by rounding, refusing files with several loops and outlines that
  touch or cross themselves, and that the normals really point into the part.
- A part's centre and radius, and the arithmetic of a grasp's tilt, offset and score.
- Turning the rows into JSON text. Printed grasps are checked against their files' corners.
- That this text is what's saved, that it goes to `--out` and never into FOLDER, and the exit codes.
- That a kill, a power cut or a failing disk leaves the old table or the new one in the `--out`
  file.

The time usually grows with the square of an outline's corners. On four cores, 5,000 parts of up to
100 corners take about a second, and a smooth one of 20,000 corners takes about four. Many long
edges that face each other are slower: a comb or a star of 4,000 corners takes five to ten seconds.
With fingers, 5,000 parts of 100 corners take 2 to 10 seconds. The slowest that were found are
regular stars of 50 long spikes, with thin fingers and a long clearance: 5,000 take up to 25 seconds
at a friction of 1, and up to 90 at a friction of 5. A step makes these two to three times as slow.
It can be far worse: 500 of those stars take 40 seconds at a friction of 5, with no finger size and
a step as long as their radius. A finely drawn part whose walls block most grips still grows with
about the square: a split ring of 4,000 corners, with no room for the fingers, takes a second or
two.
