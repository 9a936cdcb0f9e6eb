# Antipodal Grasp Finder

Finds the best two-finger grasp for each flat part in a folder of outlines, and writes the table
that a robot cell loads at startup. It examines the parts at once, on all cores.

    stet build
    tmp/main examples --min-opening 5 --max-opening 30 --friction 0.4

prints

    {"gripper":{"min_opening":5,"max_opening":30,"friction":0.4},"parts":[
    {"status":"grasp","part":"bracket.txt","score":0.863354,"edges":[1,3],"contacts":[[22,0],[22,20]],"width":20,"offset":12,"tilt_degrees":0},
    {"status":"grasp","part":"plate.txt","score":1,"edges":[1,3],"contacts":[[40,0],[40,20]],"width":20,"offset":0,"tilt_degrees":0},
    {"status":"ungraspable","part":"triangle.txt","reason":"no contact pair fits the friction cone and the opening range"}
    ]}

Add `--out table.json` to save the table instead. That replaces the file in one step.

## Outlines
Each file is one part. It has a corner on each line, as `x y` or `x,y`, going round in either
direction, and `#` starts a comment. Use the same unit as for the opening range. The polygon may be
concave, but can't touch or cross itself. Edge n runs from the file's nth corner to the next.

## Grips and scores
A contact can be anywhere on an edge. A pair is accepted if both edges' inward normals are within
arctan(friction) of the line between the contacts, and the distance between them is in the opening
range. Its score, from 0 to 1, is the mean of:

- **how centred it is:** 1 - offset / radius. The offset is from the middle of the grip to the
  part's centre of area, and the radius is from that centre to the farthest corner.
- **how square it is:** 1 - tilt / arctan(friction). The tilt is the larger of the two angles
  between a normal and the jaw line.

## Exit codes
| Code | Meaning |
|-|-|
| 0 | The table was written. It may have ungraspable parts. |
| 1 | The table was written, but some files were unusable. They're in it as ungraspable, and are named on standard error. |
| 2 | The command line is wrong, or the folder couldn't be read. Nothing was written. |
| 3 | The table couldn't be finished or written. |

## What's proved, and what's tested
Proved:
- Every grasp has both of its normals in the friction cone and its width in the opening range, as
  worked out in 64-bit floats. The check refuses no pair that meets that rule.
- An entry only ever changes to a strictly better score, and a better report always replaces it.
- Swapping two reports for different pairs of edges doesn't change the table, so their order
  doesn't matter.
- Every part that was loaded gets one row, under its name, which is a grasp exactly when the table
  holds one for it.

Only tested:
- Listing the folder, reading outlines, their normals and centres, the score's arithmetic and the
  numbers in the JSON.
- That contacts lie on their edges, that the best grip is found, and that a part with a grip isn't
  called ungraspable. The search is numerical, and is compared with trying grids of contacts on
  random parts, to a millionth of a score.
- That each pair of edges is examined or safely ruled out, and that the reports reach the table,
  whatever order the tasks run in.
- That a kill, a power cut or a failing disk leaves the old table or the new one.

The time grows with the square of an outline's corners. On four cores, 5,000 parts of up to 100
corners take about a second, and one of 20,000 corners takes about three.
