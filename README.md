# Antipodal Grasp Finder

Finds the best two-finger grasp for each flat part in a folder of outlines, and writes the table
that a robot cell loads at startup. It examines the parts at once, on all cores.

    stet build
    tmp/main examples --min-opening 5 --max-opening 30 --friction 0.4

prints

    {"gripper":{"min_opening":5,"max_opening":30,"friction":0.4},"parts":[
    {"status":"grasp","part":"bracket.txt","score":0.863354,"edges":[1,3],"contacts":[[22,0],[22,20]],"width":20,"offset":12,"tilt_degrees":0},
    {"status":"grasp","part":"plate.txt","score":1,"edges":[1,3],"contacts":[[40,0],[40,20]],"width":20,"offset":0,"tilt_degrees":0},
    {"status":"ungraspable","part":"triangle.txt","reason":"no contact pair fits the friction cone and the opening range"}
    ]}

Add `--out table.json` to save the table instead. That replaces the file in one step.

## Outlines
Each file is one part. It has a corner on each line, as `x y` or `x,y`, going round in either
direction, and `#` starts a comment. Use the same unit as for the opening range. The polygon may be
concave, but can't touch or cross itself. Edge n runs from the file's nth corner to the next.

## Grips and scores
A contact can be anywhere on an edge. A pair is accepted if both edges' inward normals are within
arctan(friction) of the line between the contacts, and the distance between them is in the opening
range. Its score, from 0 to 1, is the mean of:

- **how centred it is:** 1 - offset / radius. The offset is from the middle of the grip to the
  part's centre of area, and the radius is from that centre to the farthest corner.
- **how square it is:** 1 - tilt / arctan(friction). The tilt is the larger of the two angles
  between a normal and the jaw line.

## Exit codes
| Code | Meaning |
|-|-|
| 0 | The table was written. It may have ungraspable parts. |
| 1 | The table was written, but some files were unusable. They're in it as ungraspable, and are named on standard error. |
| 2 | The command line is wrong, or the folder couldn't be read. Nothing was written. |
| 3 | The table couldn't be finished or written. |
| 141 | Whatever was reading the printed table closed the pipe. |

## What's proved, and what's tested
The proofs are about 64-bit floats, and about runs that finish. They assume that Stet's libraries
keep their own claims.

Proved:
- **Outlines.** An outline's edges are the sides between the corners that parsing gives, each with
  its own number. Each normal is at right angles to its edge, on the side that the polygon's signed
  area says is the inside.
- **Grasps.** Both contacts are on their edges, to within rounding, and have those edges' normals.
  Both normals are in the friction cone, the width is in the opening range, and each contact is on
  the inner side of the other's edge by more than rounding. The check refuses no pair that meets all
  of that.
- **No pair is forgotten.** A part's edges are split into jobs, and each edge is in exactly one. A
  job's grip is on its own part, by the gripper that was asked for. It's as good as what the search
  finds on each of the job's pairs, unless a quick estimate rules that pair out. Every job is run,
  and sends its grip, if it has one, once.
- **The table.** An entry only ever changes to a strictly better score. Each report that arrives is
  recorded, and a part ends with the best that was recorded for it. Swapping any two jobs' reports
  doesn't change the table, so their order doesn't matter.
- **Rows.** Loading passes over only folders, and hidden files that it tried and found unusable.
  Every loaded part gets one row, under its name, which is a grasp exactly when the table holds one
  for it. The row has that grasp's own edges, contacts, width, offset, tilt and score. The rows are
  made from the search's result for all of the loaded parts, with the command line's gripper.
- **Files.** Files are only read, apart from one call to save or print, after the search has
  succeeded.

Checked on every run:
- The proofs can't see through the mailbox that carries the reports. So the table's owner checks
  that each one is on its own part's edges, with the right gripper, and stops the run if it isn't.
  It's proved that no entry gets past that check.

Only tested:
- That the search finds the best grip on a pair of edges, and that the estimate never rules out a
  better one, and so that a part with a grip isn't called ungraspable. They're compared with grids
  of contacts, and with grips that are at or near the gripper's limits, on random parts, to a
  millionth of a score. A grip may be missed where a limit leaves no room on either side (NOTES.md).
- That the mailbox delivers each report as it was sent, whatever order the tasks run in, and that
  an interrupted search gives no table.
- That each of FOLDER's files is loaded once, in order and under its own name. Reading its corners,
  merging those that differ only by rounding, refusing outlines that cross themselves, and that the
  normals really point into the part.
- A part's centre and radius, and the arithmetic of a grasp's tilt, offset and score.
- Turning the rows into JSON text. Printed grasps are checked against their files' corners.
- That this text is what's saved, that it goes to `--out` and never into FOLDER, and the exit codes.
- That a kill, a power cut or a failing disk leaves the old table or the new one in the `--out`
  file.

The time grows with the square of an outline's corners. On four cores, 5,000 parts of up to 100
corners take about a second, and a smooth one of 20,000 corners takes about four. Many long edges
that face each other are slower: a comb or a star of 4,000 corners takes five to ten seconds.
