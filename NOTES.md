# Notes

## Open questions
- **What breaks a tie?** The spec says that an entry changes only to a strictly better score, and
  that the order of finishing doesn't matter. Both can hold only if no two pairs have the same
  score, yet a square has two equally good grips. So the edge numbers are the last part of a score:
  of two equally good grips, the one on the lower-numbered edges has the better score.
- **How large are the fingers?** The spec gives no size, so they're points that come down from
  above. A contact may be at the very end of an edge, or inside a narrow slot.
- **May the gripper hold a part from inside, by opening?** Taken as no. It only squeezes.
- **Is a damaged file an outline?** Taken as yes. It's in the table as ungraspable, with the reason.

## Rules that must always hold
1. No grip in the table slips: both edge normals lie within the friction cone of the jaw line.
2. Every grip in the table fits the gripper: its width is within the opening range.
3. A part's entry only ever changes to a strictly better score.
4. The table is the same whichever pair finishes first.
5. Every outline in the folder is in the table once, as a grasp or as ungraspable.
6. A part that can be gripped gets its best grip, and isn't called ungraspable.
7. The cell never loads half a table.
