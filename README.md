# Antipodal Grasp Finder

This program is for a robot cell that picks up flat parts with a two-finger parallel gripper. You
give it a folder of part outlines, the gripper's opening range and the friction of its pads. For
each part it finds the best place to grip, or says why there's none, and it writes the results as a
JSON table that the cell loads at startup.

## Running it
Each file in the folder is one part, with a corner on each line. This is examples/bracket.txt:

    # An L-shaped bracket, in millimetres
    0 0
    60 0
    60 20
    20 20
    20 60
    0 60

The same folder has a plate and a triangle. From the top of the project, build the program and run
it for a gripper that opens from 5 to 30 millimetres, with a coefficient of friction of 0.4:

    stet build
    tmp/main examples --min-opening 5 --max-opening 30 --friction 0.4

It prints the gripper, and then a row for each part:

    {"gripper":{"min_opening":5,"max_opening":30,"friction":0.4},"parts":[
    {"status":"grasp","part":"bracket.txt","score":0.863354,"edges":[1,3],"contacts":[[22,0],[22,20]],"width":20,"offset":12,"tilt_degrees":0},
    {"status":"grasp","part":"plate.txt","score":1,"edges":[1,3],"contacts":[[40,0],[40,20]],"width":20,"offset":0,"tilt_degrees":0},
    {"status":"ungraspable","part":"triangle.txt","reason":"no contact pair fits the friction cone and the opening range"}
    ]}

| Field | Meaning |
|-|-|
| `status` | It's `grasp` if the part has a grip, and otherwise `ungraspable`. |
| `part` | The name of the part's file. |
| `score` | How centred and square the grip is, from 0 to 1. Higher is better. |
| `edges` | The two edges that the fingers press on. Edge n runs from the file's nth corner to the next. |
| `contacts` | The point `[x,y]` that's touched on each of those edges. The *jaw line* joins the two. |
| `width` | The distance between the contacts. |
| `offset` | The distance from the middle of the grip to the part's centre of area. |
| `tilt_degrees` | How far the jaw line is from square to its edges. It's the larger of the two angles. |
| `opening` | How far the jaws open before they close. It's only there with a finger option or a step. |
| `fingers` | Where each finger's centre comes down, in the contacts' order. It comes with `opening`. |
| `reason` | Why an ungraspable part has no grip, or what's wrong with its file. |

Add `--out table.json` to save the table instead of printing it. That replaces the file in one step.

**An empty folder replaces a saved table** with one that has no parts. There's no message, and the
exit code is 0. So if the folder is on a share, check first that it's mounted.

| Exit code | Meaning |
|-|-|
| 0 | The table was written. It may have ungraspable parts. |
| 1 | The table was written, but some files were unusable. They're in it as ungraspable, and are named on standard error. |
| 2 | The command line is wrong, or the folder couldn't be read. Nothing was written. |
| 3 | The table couldn't be finished or written. |
| 141 | Whatever was reading the printed table closed the pipe. |

## Outlines
Write each corner as `x y` or `x,y`, in the same unit as the opening range. The corners may go round
in either direction, and `#` starts a comment. The polygon may be concave, but can't touch or cross
itself.

An outline that misses itself only by rounding counts as touching. That's when a corner's distance
from any edge but its own two is at most 1e-13 times the farthest corner's distance from the origin.
On a part that reaches 100 from there, it's a gap of 1e-11.

**Holes aren't supported.** Blank lines split a file's corners into groups, and a line with a
comment isn't blank. If two or more groups have at least three corners each, the file is unusable,
with the reason "more than one loop of corners". Loops with no blank line between them can't be told
from one, so a finger could come down on the real part. Leave holes out of the file.

**A file that's cut short can be read as another part,** since nothing marks an outline's end. A
rectangle that has lost its last line is gripped as a triangle, with no warning.

## Grips and scores
A contact can be anywhere on an edge. A pair of contacts is accepted if its width is in the opening
range, and it won't slip. That's when both edges' inward normals are in the *friction cone*, within
arctan(friction) of the jaw line. Its score is the mean of two measures:

- **How centred it is** is 1 - offset / radius. The part's radius is the distance from its centre of
  area to its farthest corner.
- **How square it is** is 1 - tilt / arctan(friction).

## Fingers
By default the fingers are points that can go anywhere. Three options, each a length in the
outlines' unit, give them a size and room:

| Option | Meaning |
|-|-|
| `--finger-diameter D` | Each finger is round. When closed, its centre is D/2 straight out from its contact. |
| `--clearance C` | Each finger comes down C further out, parallel to the jaw line, and closes in a straight line. |
| `--corner-margin M` | The contacts stay M from any corner, in case the part lies a little out of place. |

A grip then has to meet these rules too. Each includes its limit.

| Rule | The reason, if it's the first to leave no grip |
|-|-|
| 1. The width plus 2C is at most `--max-opening`. `--min-opening` applies to the width alone. | the jaws don't open far enough for the clearance |
| 2. For M each way along the outline from each contact, the outline runs within 25 degrees of that contact's edge. | every grip is too near a corner |
| 3. Neither finger overlaps the part or the other finger, from coming down to closing. They may touch. | no room for the fingers |

A part gets its best grip among those that meet every rule. **The search may miss a grip only where
the rules leave it less than a thousandth of the part's radius to move in.** An example is a slanted
edge that's exactly 2M long.

If any of the three is above 0, `gripper` ends with them, and a grasp's row ends with `opening`,
which is the width plus 2C, and `fingers`. If you add `--finger-diameter 8 --clearance 2
--corner-margin 3` to the command above, the plate's row ends like this:

    "tilt_degrees":0,"opening":24,"fingers":[[40,-6],[40,26]]}

## Opening in steps
If the gripper's controller only takes whole steps, give their length as `--opening-step S`. It's 0
by default, which means no steps. If it's above 0:

- A row's `opening` is the smallest whole multiple of S that's at least the width plus 2C. It's
  written as an exact decimal, so three steps of 0.1 are `0.3`. Rounding can put a width a hair
  above the one that was drawn, so a part that's drawn exactly on a step may take one more.
- Each finger comes down half of the extra further out, parallel to the jaw line, and `fingers`
  gives those places. The contacts, width, offset, tilt and score aren't rounded to the step.
- **Rules 1 and 3 apply at that opening.** It's at most `--max-opening`, and the fingers have room
  all the way in from it. So a step can give a part another grip, or leave it none, with that rule's
  reason.
- `gripper` ends with the three options above and then `opening_step`, and a grasp's row has
  `opening` and `fingers`, even if those three are 0.

With `--opening-step 5` as well, the plate's row ends like this:

    "tilt_degrees":0,"opening":25,"fingers":[[40,-6.5],[40,26.5]]}

## What's proved, and what's only tested
**It isn't proved that a part gets its best grip, and it's only partly proved that the fingers miss
the part.** The proofs are about 64-bit floats and runs that finish, and they assume that Stet's
libraries keep their own claims.

These are proved:
- A pair of contacts is accepted just when it meets the rules above. Its contacts are on their
  edges, it won't slip, it fits the jaws, it keeps the corner margin, and it passes the program's
  check for room for the fingers.
- In an accepted grip, a finger that has a size or any way to travel doesn't come down with its
  centre inside the part, by more than rounding.
- With a step, the opening is the fewest whole steps that cover the width plus twice the clearance,
  and the jaws can reach it.
- Every pair of a part's edges is searched, unless a quick check rules it out.
- A part's entry only changes to a strictly better score, and the order in which its grips arrive
  makes no difference.
- Every part that's read gets one row, with the numbers of its accepted grip if it has one. If a
  usable part has none, its reason is the first rule under which the search finds no grip.
- Files are only read, apart from saving the table once, after the search has finished.

One rule is checked on every run. As each grip goes into the table, the program checks that it's for
the right part and gripper, keeps the corner margin and passes the check for room, and stops if not.

These are only tested:
- The search finds the best grip, and its quick checks never rule out a better one. So it's only
  tested that a part isn't wrongly called ungraspable, or given the wrong reason.
- The check for room finds every overlap, all along each finger's way in.
- Each file is read once and correctly, faulty outlines are refused, and the inside of each part is
  told from its outside.
- A part's centre and radius, and a grip's tilt, offset and score, are worked out correctly. With a
  step, so are the fingers' places, and only an opening past `--max-opening` is refused.
- Every grip that's found reaches the table, and an interrupted search writes nothing.
- The JSON text, the place where it's saved and the exit codes are right. A kill, a power cut or a
  failing disk leaves the old table or the new one.

## Speed
The program uses all cores, and a part's time usually grows with the square of its corners. On four
cores, 5,000 parts of 100 corners take a few seconds, with or without fingers. Parts with many long
spikes or teeth can take minutes, above all with a high friction and a long clearance or step.
