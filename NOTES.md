# Notes

## Open questions
None.

## Rules that must always hold
1. Nothing ever covers any part of my greeting's box: not a falling piece, not a pile, and not a
   piece that a pile sheds, at any instant of the animation.
2. Every piece that was released is falling, resting or gone from the picture, and those counts add
   up. None vanishes in view, and none appears from nowhere.
3. Nothing rests in mid-air. A piece rests on a ledge, the ground or another resting piece, for as
   long as it rests. The top of a branch counts as a ledge.
4. A pile that grows too steep sheds.
5. The same card and seed always give me the same picture.
6. Nothing ever sinks into the ground, whatever the card. A piece's middle is never below the
   ground's surface, which is the card's bottom edge if `ground` is 0. So none leaves by the bottom.
7. The air that parts round the greeting never changes the wind by more than `around`, at any place
   or time. It never lifts a piece or holds one still, so every piece comes down or leaves the card.
   Rules 1 to 6 hold whatever `around` is.
8. With `loop`, everything in the picture repeats together, after exactly that many seconds. A loop
   never changes the fall without my being told.

## Other rules
- **Releases.** Pieces come in over the top, and at a side where the wind blows inward. Three in ten
  can be caught by a branch.
- **Holding back.** A release is struck out if it meets a stack while an avalanche keeps that or its
  neighbors busy. So is one that would land beside a pile that changes more than a second later, so
  that no pile leans on pieces yet to come. A branch's pile and a drift that buries it count as
  beside each other. Each new try starts at the time when the piece was due, so nothing is released
  later than `seconds`. After 200 tries the piece is held back, and isn't counted as released.
- **Scenery.** It's flat, so pieces pass in front of sides, undersides and tops that are too steep,
  and may just miss the last few pixels at the end of a top. The ground is in front of the other
  scenery, and ledges are in front of branches, so a branch never hides a ledge's top. Any of them
  may touch the edge of the greeting's box.
- **Surfaces.** Tops that are 7 pixels apart, and within 6 of each other's height, are one surface.
  A higher ledge or branch never holds a pile back: the pile grows up in front of it. A pile is
  taken to go on beyond the side of the card, so nothing slides off there.
- **Steepness.** A pile is too steep where it drops more than 6.6 pixels in 7, or is that deep at a
  ledge's end. On a branch it's also too steep when it's over 11.6 pixels deep, and then sheds over
  the front, down to 8.6. Where a pile from below has buried the ledge's end or the branch, the
  depth is measured from that pile's top, so a drift goes on growing over a branch. If the drift
  slides away, the branch sheds what's too deep.
- **Shed pieces.** A shed piece can always be caught by a branch. It falls in front of the surface
  that it left, of any pile that's as high as where it lay, and of one that can't take it because of
  the greeting or an avalanche. If no pile takes it, it rests on the ground itself for good, or at
  the card's edge if it gets down as it's leaving by the side. It's then part of no pile, so nothing
  settles on it, and it's drawn over the piles, even what lands on them later.
- **Counts.** A piece that's sliding counts as falling. So does one that slows down, for up to half
  a second, to land on a stack that's still changing. One that lies in front of the piles counts as
  resting.
- **The parting air.** It's steady, and takes no notice of gusts or scenery. Every piece in flight
  feels it, shed ones too, but not one that's resting or sliding down its pile. It's suited to the
  mix's average piece, so it blows harder for seeds than for snow, and among snow, seeds are carried
  less far. Beside the box it blows down, so that the average piece falls up to twice as fast.
  `around` limits its sideways and downward speeds together, and sideways comes first. The sky above
  the box is shared between its sides as the room beside it is, and a gap counts for no more than
  the box's width and 100 pixels. No card is refused for want of room.
- **The loop.** With or without `loop`, the pieces fade in the film's last second. A fall fits if
  every piece is resting or gone by the time that the fade starts, which may be that very moment. In
  a loop that's too short, a release is also struck out if an avalanche that it starts wouldn't be
  over by then. A piece is only shed if it has time to get right down to the ground, or out of the
  picture. Pieces are still due over the whole of `seconds`.
- **The greeting.** Spaces at the ends of its lines are left out, and a run of them is drawn as one.
  Unicode's line and paragraph separators count as spaces. Only `\n` starts a new line.
- **Warnings.** Each has a line of its own, after the output is written. If that can't be written,
  there's only the error. The one for pieces that were held back says how many.
- **Mistakes.** An unknown field in a card is an error. So is a `loop` or a `seconds` of `null`, and
  an output file that's the card itself. A count over 100,000 is refused by its own limit, before
  the card's size is looked at, so that message doesn't give the most pieces for the card's height.
