# Notes

## Open questions
- **What breaks a tie?** The spec says that an entry changes only to a strictly better score, and
  that the order of finishing doesn't matter. Both can hold only if no two pairs have the same
  score, yet a square has two equally good grips. So the edge numbers are the last part of a score:
  of two equally good grips, the one on the lower-numbered edges has the better score.
- **How large are the fingers?** The spec gives no size, so they're points that come down from
  above. A contact may be at the very end of an edge, or inside a narrow slot. It may be on an edge
  a millionth long that an export left at a corner, which can make an ungraspable part graspable.
  The alternative is an option for the pad's width, and to grip only edges that have room for it.
- **May the gripper hold a part from inside, by opening?** Taken as no. It only squeezes.
- **Is a damaged file an outline?** Taken as yes. It's in the table as ungraspable, with the reason.
  But if its name starts with a dot, it's taken for clutter such as .gitkeep, and is left out.
- **Should the limits have a tolerance?** Taken as no, since that's the safer choice. They include
  their ends, and a part that's drawn exactly as wide as one is gripped. But the printed contacts
  must meet them to the last bit. So where a limit leaves no room on either side, rounding decides,
  and a part may get a worse grip or none. That's so if `--min-opening` equals `--max-opening`, on a
  slanted part with a friction of 0, and on a wedge that's exactly as steep as the friction allows.
  The alternative is to accept a grip that's over a limit by, say, a billionth.

## Rules that must always hold
1. No grip in the table slips: both edge normals lie within the friction cone of the jaw line.
2. Every grip in the table fits the gripper: its width is within the opening range.
3. A part's entry only ever changes to a strictly better score.
4. The table is the same whichever pair finishes first.
5. Every outline in the folder is in the table once, as a grasp or as ungraspable.
6. A part that can be gripped gets its best grip, and isn't called ungraspable.
7. The cell never loads half a table.
8. Both contacts are on the part's own edges, and each is on the inner side of the other's. The jaws
   never close on nothing, as they would at the bottom of a notch.

## Other rules
- Scores are compared after rounding to six places. Nothing else in the table is rounded.
- A part's name is its whole file name, and the table is sorted by name. A byte of a name that isn't
  UTF-8 is written as a private-use character.
- Subfolders aren't searched. An empty folder gives an empty table.
- A file that's forbidden, a pipe, or a link that's broken, loops or leads out of the folder is
  unusable. Any other failure to read a file stops the run, so a failing disk doesn't spoil a good
  table.
- A corner that repeats the one before it, or a last one that repeats the first, makes no edge.
  It's a repeat if it's within 1e-13 times the farthest corner's distance from the origin.
- A coordinate must be within 1e100 of 0, and the area at least 1e-200, for the arithmetic to work.
  An outline that's a trillion times longer than it's thick counts as having no area.
- The openings and the friction can't be negative. With no friction, any accepted grip is fully square.
- With `--min-opening 0` the contacts may be at a sharp tip, a hair apart. But each must be on the
  inner side of the other's edge by more than rounding, which is taken as 2e-15 times the sum of the
  absolute values of both edges' coordinates.
- `--out` can't be inside the folder of outlines, or be a link that leads there.
