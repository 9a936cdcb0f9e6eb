# Antipodal Grasp Finder

Finds the best two-finger grasp for each flat part in a folder of outlines, and writes the table
that a robot cell loads at startup. It examines the parts at once, on all cores.

    stet build
    tmp/main examples --min-opening 5 --max-opening 30 --friction 0.4

prints

    {"gripper":{"min_opening":5,"max_opening":30,"friction":0.4},"parts":[
    {"status":"grasp","part":"bracket.txt","score":0.863354,"edges":[1,3],"contacts":[[22,0],[22,20]],"width":20,"offset":12,"tilt_degrees":0},
    {"status":"grasp","part":"plate.txt","score":1,"edges":[1,3],"contacts":[[40,0],[40,20]],"width":20,"offset":0,"tilt_degrees":0},
    {"status":"ungraspable","part":"triangle.txt","reason":"no contact pair fits the friction cone and the opening range"}
    ]}

Add `--out table.json` to save the table instead. That replaces the file in one step.

## Outlines
Each file is one part. It has a corner on each line, as `x y` or `x,y`, going round in either
direction, and `#` starts a comment. Use the same unit as for the opening range. The polygon may be
concave, but can't touch or cross itself. Edge n runs from the file's nth corner to the next.

## Grips and scores
A contact can be anywhere on an edge. A pair is accepted if both edges' inward normals are within
arctan(friction) of the line between the contacts, and the distance between them is in the opening
range. Its score, from 0 to 1, is the mean of:

- **how centred it is:** 1 - offset / radius. The offset is from the middle of the grip to the
  part's centre of area, and the radius is from that centre to the farthest corner.
- **how square it is:** 1 - tilt / arctan(friction). The tilt is the larger of the two angles
  between a normal and the jaw line.

## Fingers
By default the fingers are points that can go anywhere. Three options, each a length in the
outlines' unit, give them a size and room:

| Option | Meaning |
|-|-|
| `--finger-diameter D` | Each finger is round. When closed, its centre is D/2 straight out from its contact. |
| `--clearance C` | Each finger comes down C further out, parallel to the jaw line, and closes in a straight line. |
| `--corner-margin M` | Room for a part that lies a little out of place. |

A grip then has to meet these rules too. Each includes its limit.

| Rule | The reason, if it's the first to leave no grip |
|-|-|
| 1. The width plus 2C is at most `--max-opening`. `--min-opening` applies to the width alone. | the jaws don't open far enough for the clearance |
| 2. For M each way along the outline from each contact, the outline runs within 25 degrees of that contact's edge. | every grip is too near a corner |
| 3. Neither finger overlaps the part or the other finger, from coming down to closing. They may touch. | no room for the fingers |

A part gets its best grip among those that meet every rule. **The search may miss a grip only where
the rules leave it less than a thousandth of the part's radius to move in.** An example is a slanted
edge that's exactly 2M long.

If any of the three is above 0, `gripper` ends with them, and a grasp's row ends with `opening`, the
width plus 2C, and `fingers`, the two centres where they come down, in the contacts' order. With
`--finger-diameter 8 --clearance 2 --corner-margin 3`, the plate's row above ends

    "tilt_degrees":0,"opening":24,"fingers":[[40,-6],[40,26]]}

## Opening in steps
If the gripper's controller only takes whole steps, give their length as `--opening-step S`. It's 0
by default, which means no steps. If it's above 0:

- A row's `opening` is the smallest whole multiple of S that's at least the width plus 2C. It's
  written as an exact decimal, so three steps of 0.1 are `0.3`.
- Each finger comes down half of the extra further out, parallel to the jaw line, and `fingers`
  gives those places. The contacts, width, offset, tilt and score aren't rounded to the step.
- **Rules 1 and 3 apply at that opening.** It's at most `--max-opening`, and the fingers have room
  all the way in from it. So a step can give a part another grip, or leave it none, with that rule's
  reason.
- `gripper` ends with the three options above and then `opening_step`, and a grasp's row has
  `opening` and `fingers`, even if those three are 0.

With `--opening-step 5` as well, the plate's row ends

    "tilt_degrees":0,"opening":25,"fingers":[[40,-6.5],[40,26.5]]}

## Exit codes
| Code | Meaning |
|-|-|
| 0 | The table was written. It may have ungraspable parts. |
| 1 | The table was written, but some files were unusable. They're in it as ungraspable, and are named on standard error. |
| 2 | The command line is wrong, or the folder couldn't be read. Nothing was written. |
| 3 | The table couldn't be finished or written. |
| 141 | Whatever was reading the printed table closed the pipe. |

## What's proved, and what's tested
The proofs are about 64-bit floats, and about runs that finish. They assume that Stet's libraries
keep their own claims.

Proved:
- **Outlines.** An outline's edges are the sides between the corners that parsing gives, each with
  its own number. Each normal is at right angles to its edge, on the side that the polygon's signed
  area says is the inside.
- **Grasps.** Both contacts are on their edges, to within rounding, and have those edges' normals.
  Both normals are in the friction cone, the width is in the opening range, and each contact is on
  the inner side of the other's edge by more than rounding. The width plus twice the clearance is at
  most the widest opening. No edge that's nearer a contact than the margin, along the outline, is
  more than 25 degrees from the contact's, apart from rounding. Both fingers pass the test for room
  in src/room.stet, against every edge of the part and each other, from where they come down. With
  a step, the rounding below gave the grip an opening. The check refuses no pair that meets all of
  that.
- **Steps.** With a step, a row's opening is a whole number of steps, and the fewest that come to
  the width plus twice the clearance. It's at most the widest opening. That's exact, in the decimals
  that those lengths print as.
- **No pair is forgotten.** A part's edges are split into jobs, and each edge is in exactly one. A
  job's grip is on its own part, by the gripper that was asked for. It's as good as what the search
  finds on each of the job's pairs, unless an estimate rules that pair out. Every job is run,
  and sends its grip, if it has one, once.
- **The table.** An entry only ever changes to a strictly better score. Each report that arrives is
  recorded, and a part ends with the best that was recorded for it. Swapping any two jobs' reports
  doesn't change the table, so their order doesn't matter.
- **Rows.** Loading passes over only folders, and hidden files that it tried and found unusable.
  Every loaded part gets one row, under its name, which is a grasp exactly when the table holds one
  for it. The row has that grasp's own edges, contacts, width, offset, tilt and score. If the
  gripper needs room, it also has an opening that the jaws can reach, and the very fingers that were
  tested for room. The rows are made from the search's result for all of the loaded parts, with the
  command line's gripper.
- **Reasons.** A usable part with no grasp has a reason, which names the first rule under which the
  search finds no grip.
- **Files.** Files are only read, apart from one call to save or print, after the search has
  succeeded.

Checked on every run:
- The proofs can't see through the mailbox that carries the reports. So the table's owner checks
  that each one is on its own part's edges, with the right gripper, clear of that part's corners and
  with room for the fingers, and stops the run if it isn't. It's proved that no entry gets past that
  check.

Only tested:
- That the search finds the best grip on a pair of edges, and that the estimates never rule out a
  better one, and so that a part with a grip isn't called ungraspable, or given the wrong reason.
  They're compared with grids of contacts, and with grips that are at or near the gripper's limits,
  on random parts, to a millionth of a score. A grip may be missed where a limit leaves no room on
  either side (NOTES.md), or where the fingers have less room than is given above.
- That the test for room really finds every overlap, and so that no finger hits anything. It's
  compared with a model that measures how deep a finger gets, and so are printed fingers.
- That rounding up to a step only refuses an opening that's past the widest, that each finger's
  travel is half of what the width leaves of that opening, and writing the opening's digits. They're
  compared with counting steps one at a time, and printed fingers with printed openings.
- That a gripper which is narrowed to its last step, less twice the clearance, stands for rule 1, in
  finding a reason.
- That the mailbox delivers each report as it was sent, whatever order the tasks run in, and that
  an interrupted search gives no table.
- That each of FOLDER's files is loaded once, in order and under its own name. Reading its corners,
  merging those that differ only by rounding, refusing outlines that cross themselves, and that the
  normals really point into the part.
- A part's centre and radius, and the arithmetic of a grasp's tilt, offset and score.
- Turning the rows into JSON text. Printed grasps are checked against their files' corners.
- That this text is what's saved, that it goes to `--out` and never into FOLDER, and the exit codes.
- That a kill, a power cut or a failing disk leaves the old table or the new one in the `--out`
  file.

The time grows with the square of an outline's corners. On four cores, 5,000 parts of up to 100
corners take about a second, and a smooth one of 20,000 corners takes about four. Many long edges
that face each other are slower: a comb or a star of 4,000 corners takes five to ten seconds.
With fingers, 5,000 parts of 100 corners take 2 to 10 seconds. The slowest that were found are
regular stars of 50 long spikes, with thin fingers and a long clearance: 5,000 take up to 25 seconds
at a friction of 1, and up to 90 at a friction of 5. A step makes these two to three times as slow.
The slowest that was found is those stars at a friction of 5, with no finger size and a step as long
as their radius: 500 take 40 seconds.
