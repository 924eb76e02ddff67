# Notes

## Open questions
- SPEC.md says that nothing overlaps the protected box. That's taken to include the scenery, so a
  card whose branch, ledge or ground reaches into the box is refused. Touching its edge is allowed.
- SPEC.md says that a piece rests only on a ledge, the ground or another piece. The top of a branch
  is taken to be a ledge.

## Rules that must always hold
1. Nothing ever covers any part of my greeting's box: not a falling piece, not a pile, and not a
   piece that a pile sheds, at any instant of the animation.
2. Every piece that was released is falling, resting or gone from the picture, and those counts add
   up. None vanishes in view, and none appears from nowhere.
3. Nothing rests in mid-air. A piece rests on a ledge, the ground or another resting piece, for as
   long as it rests.
4. A pile that grows too steep sheds.
5. The same card and seed always give me the same picture.
