# Notes

## Open questions
None.

## Rules that must always hold
1. No grip in the table slips: both edge normals lie within the friction cone of the jaw line.
2. Every grip in the table fits the gripper: its width is within the opening range.
3. A part's entry only ever changes to a strictly better score.
4. The table is the same whichever pair finishes first.
5. Every outline in the folder is in the table once, as a grasp or as ungraspable.
6. A part with a grip that meets every rule gets its best one, and isn't called ungraspable. The
   search may miss a grip only where the rules leave it less than a thousandth of the part's radius
   to move in. That room is how far each contact can slide along its edge while the other stays put.
7. The cell never loads half a table.
8. Both contacts are on the part's own edges, and each is on the inner side of the other's. The jaws
   never close on nothing, as they would at the bottom of a notch.
9. The jaws are never asked to open further than they go: the width plus twice the clearance is at
   most `--max-opening`, and so is the opening once it's rounded up to a step.
10. No contact is nearer a corner than the margin, measured along the outline. A corner is wherever
    the outline first runs more than 25 degrees from the direction of the contact's edge. The
    margin has no tolerance for rounding.
11. No finger in the table hits the part or the other finger, coming down or closing, whatever the
    options. It may touch.
12. With no finger diameter, clearance, corner margin or step, the table has nothing about them, and
    they cost no time. With no step, it has nothing about one.
13. With a step, every `opening` in the table is a whole number of steps, and is never less than the
    width plus twice the clearance.
14. A row's `fingers` are where the fingers really are at that row's `opening`.
15. With a step, a grip has to be safe at its rounded opening, by rules 9 and 11. The part gets its
    best grip that is, or none. So a step can move the contacts and lower the score.

## Other rules
- Of two equally good grips, the one on the lower-numbered edges has the better score.
- The gripper only squeezes. It never holds a part from inside, by opening.
- A damaged file is in the table as ungraspable, with the reason. But if its name starts with a dot,
  it's taken for clutter such as .gitkeep, and is left out.
- The opening range and the friction cone have no tolerance. They include their ends, and a part
  that's drawn exactly as wide as one is gripped. But the printed contacts must meet them to the
  last bit. So where a limit leaves no room on either side, rounding decides, and a part may get a
  worse grip or none. That's so if `--min-opening` equals `--max-opening`, on a slanted part with a
  friction of 0, and on a wedge that's exactly as steep as the friction allows.
- An overlap is only rounding, and so is touching, if it's within 2e-14 times the sum of the part's
  radius, its centre's distance from the origin and the finger's radius.
- No bend can be drawn at exactly 25 degrees, so one that's within 1e-9 radians of it is allowed.
- Scores are compared after rounding to six places. Nothing else in the table is rounded, apart from
  an opening to its step.
- Steps are counted exactly, in the decimals that the table prints, with no tolerance. So with a
  step of 0.1, a width of 0.1 and a clearance of 0.1 open to 0.3. With a step of 1, a slanted part
  whose width comes out as 16.000000000000004 opens to 17. An opening in steps is written with all
  of its digits, and no exponent.
- The step has no reason of its own. If every grip's opening rounds up past `--max-opening`, the
  reason is "the jaws don't open far enough for the clearance", even with no clearance.
- Where the search may miss a grip (rule 6), the reason may name a rule that nearly leaves none.
- A part's name is its whole file name, and the table is sorted by name. A byte of a name that isn't
  UTF-8 is written as a private-use character.
- Subfolders aren't searched. An empty folder gives an empty table.
- A file that's forbidden, a pipe, or a link that's broken, loops or leads out of the folder is
  unusable. Any other failure to read a file stops the run, so a failing disk doesn't spoil a good
  table.
- A line that can't be read is reported first, then a second loop of corners, and then the outline's
  other faults. Every line with a corner counts toward its group's three, even if it's a repeat.
- A corner that repeats the one before it, or a last one that repeats the first, makes no edge.
  It's a repeat if it's within 1e-13 times the farthest corner's distance from the origin.
- A coordinate must be within 1e100 of 0, and the area at least 1e-200, for the arithmetic to work.
  An outline that's a trillion times longer than it's thick counts as having no area, and so does
  one that's only about as thick as the gap that counts as touching.
- Edges that miss each other only by rounding are reported last, if the outline has no other fault.
- The openings, the friction, the finger diameter, the clearance, the corner margin and the step
  can't be negative. With no friction, any accepted grip is fully square.
- With `--min-opening 0` the contacts may be at a sharp tip, a hair apart. But each must be on the
  inner side of the other's edge by more than rounding, which is taken as 2e-15 times the sum of the
  absolute values of both edges' coordinates.
- `--out` can't be inside the folder of outlines, or be a link that leads there.
