# Notes

## Open questions
None.

## Rules that must always hold
1. No grip in the table slips: both edge normals lie within the friction cone of the jaw line.
2. Every grip in the table fits the gripper. Its width is within the opening range. Its opening is
   at least the width plus twice the clearance, is a whole number of steps if there's a step, and is
   at most `--max-opening`.
3. Both contacts are on the part's own edges, and each is on the inner side of the other's. The jaws
   never close on nothing, as they would at the bottom of a notch.
4. No contact is nearer a corner than the margin, measured along the outline. A corner is wherever
   the outline first runs more than 25 degrees from the direction of the contact's edge.
5. A row's `fingers` are where the fingers really are at its `opening`. From there until they've
   closed, neither hits the part or the other finger, whatever the options. They may touch.
6. A part with a grip that meets every rule gets its best one, and isn't called ungraspable. The
   search may miss a grip only where the rules leave it less than a thousandth of the part's radius
   to move in. That room is how far each contact can slide along its edge while the other stays put.
7. A part's entry only ever changes to a strictly better score, and the table is the same whichever
   pair finishes first.
8. Every outline in the folder is in the table once, as a grasp or as ungraspable.
9. The cell never loads half a table.

## Other rules

### Grips
- The gripper only squeezes. It never holds a part from inside, by opening.
- Scores are compared after rounding to six places, and of two equal ones, the grip on the
  lower-numbered edges wins. With no friction, any accepted grip is fully square.
- The step has no reason of its own. If every grip's opening rounds up past `--max-opening`, the
  reason is "the jaws don't open far enough for the clearance", even with no clearance.
- Where the search may miss a grip (rule 6), the reason may name a rule that nearly leaves none.

### Rounding
- A limit includes its end, so a part that's drawn exactly as wide as the jaws open is gripped. But
  the opening range, the friction cone, the corner margin and the step have no tolerance: the
  printed numbers must meet them to the last digit. So rounding decides where a limit leaves no
  room.
  - A part may get a worse grip or none if `--min-opening` equals `--max-opening`, if it's slanted
    and the friction is 0, or if it's a wedge that's exactly as steep as the friction allows.
  - Steps are counted exactly, in the decimals that the table prints. With a step of 0.1, a width of
    0.1 and a clearance of 0.1 open to 0.3. With a step of 1, a part that's drawn 16 wide, slanted
    or not, opens to 17 if its width comes out as 16.000000000000004.
- Three rules for a grip do allow for rounding.
  - A finger's overlap counts as touching if it's within 2e-14 times the sum of the part's radius,
    its centre's distance from the origin and the finger's radius.
  - A bend within 1e-9 radians of 25 degrees isn't a corner, since none can be drawn at exactly
    that.
  - Each contact must be on the inner side of the other's edge by more than 2e-15 times the sum of
    the absolute values of both edges' coordinates. With `--min-opening 0`, they may be that close
    together at a sharp tip.
- Nothing in the table is rounded, apart from the score, and an opening to its step. An opening in
  steps is written with all of its digits, and no exponent.

### Outlines
- A corner that repeats the one before it, or a last one that repeats the first, makes no edge. It's
  a repeat if it's within 1e-13 times the farthest corner's distance from the origin. Corners that
  are any further apart make an edge, however short, and it can be gripped.
- A coordinate must be within 1e100 of 0, and the area at least 1e-200, for the arithmetic to work.
  An outline that's a trillion times longer than it's thick counts as having no area, and so does
  one that's only about as thick as the gap that counts as touching.
- A file's reason is the first of these that it has: a line that can't be read, a second loop of
  corners, fewer than three corners, edges that touch or cross, no area, and edges that miss each
  other only by rounding. A repeated corner counts toward a loop's three.

### Files and options
- A part's name is its whole file name, and the table is sorted by name. A byte of a name that isn't
  UTF-8 is written as a private-use character.
- Subfolders aren't searched.
- An unusable file whose name starts with a dot is taken for clutter such as .gitkeep, and is left
  out with no message.
- A file that's forbidden, a pipe, or a link that's broken, loops or leads out of the folder is
  unusable. Any other failure to read a file stops the run, so a failing disk doesn't spoil a good
  table.
- The openings, the friction, the finger diameter, the clearance, the corner margin and the step
  can't be negative.
- `--out` can't be inside the folder of outlines, or be a link that leads there.
