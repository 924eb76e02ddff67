# Notes

## Open questions
None.

## Rules that must always hold
1. Nothing ever covers any part of my greeting's box: not a falling piece, not a pile, and not a
   piece that a pile sheds, at any instant of the animation.
2. Every piece that was released is falling, resting or gone from the picture, and those counts add
   up. None vanishes in view, and none appears from nowhere.
3. Nothing rests in mid-air. A piece rests on a ledge, the ground or another resting piece, for as
   long as it rests.
4. A pile that grows too steep sheds.
5. The same card and seed always give me the same picture.
6. Nothing ever sinks into the ground, whatever the card. A piece's middle is never below the
   ground's surface, which is the card's bottom edge if `ground` is 0. So none leaves by the bottom.
7. The air that parts round the greeting never changes the wind by more than `around`, at any place
   or time. It never lifts a piece or holds one still, so every piece comes down or leaves the card.
   Rules 1 to 6 hold whatever `around` is.
8. With `loop`, everything in the picture repeats together, after exactly that many seconds.
9. A card without `loop` gives exactly the fall and the counts that it gave before that field.
10. A loop never changes the fall without my being told.

## Other rules
- A card whose branch, ledge or ground reaches into the greeting's box is refused. Touching its edge
  is allowed.
- The top of a branch counts as a ledge, so a piece may rest there.
- A piece that finds no clear release in 200 tries is held back. It isn't counted as released. The
  command says how many on standard error, and still succeeds.
- A stack takes nothing while an avalanche keeps it or its neighbors busy, so a mix that comes too
  thick for the piles is held back too. Nothing is released later than `seconds`.
- A release that's tried again starts at the time when it was due. It's struck out if it would land
  beside a pile that changes more than a second later, so no pile leans on pieces yet to come. A
  branch's pile and a drift that buries it count as beside each other.
- Pieces come in over the top, and at a side where the wind blows inward.
- In the parting air, paths bend smoothly and pieces come down spread out. Every piece in flight
  feels it, shed ones too. One that's resting, or sliding down its pile, doesn't.
- `around` limits the parting air's sideways and downward speeds together, and sideways comes first.
  Beside the box it blows down, so that the mix's average piece falls up to twice as fast.
- The parting air is steady, and takes no notice of gusts or scenery. It's suited to the mix's
  average piece, so it blows harder for seeds than for snow. Among snow, seeds are carried less far.
- The sky above the box is shared between its sides as the room beside it is. A gap counts for no
  more than the box's width and 100 pixels. No card is refused for want of room.
- The scenery is flat. Pieces pass in front of sides, undersides and tops steeper than about 39°,
  and may miss a top that's under 7 pixels wide or a tenth of a pixel thick. The ground is in front
  of the other scenery, and ledges are in front of branches, so a branch never hides a ledge's top.
- A piece may just miss the last few pixels at the end of a top.
- Three in ten releases can be caught by a branch. A piece that has been shed always can.
- A pile is too steep where it drops more than 6.6 pixels in 7, or is that deep at a ledge's end. On
  a branch it's also too steep when it's over 11.6 pixels deep, and then sheds over the front, down
  to 8.6. While a pile from below buries the branch, that depth is measured from that pile's top, so
  a drift goes on growing over a branch. If the drift slides away, the branch sheds what's too deep.
- Tops that are 7 pixels apart, and within 6 of each other's height, are one surface. A higher ledge
  or branch never holds a pile back: the pile grows up in front of it. A ledge's end that a pile
  from below has buried is measured from that pile.
- Nothing slides off the side of the card. A pile is taken to go on beyond it.
- A piece that's sliding counts as falling. So does one that slows down, for up to half a second,
  to land on a stack that's still changing.
- A shed piece falls in front of the surface that it left, and of any pile that's as high as where
  it lay. So does one that the pile below can't take, because of the greeting or an avalanche that's
  under way.
- A shed piece that no pile can take comes to rest on the ground itself, in front of whatever lies
  there. It counts as resting, and stays for good. It's part of no pile, so nothing settles on it.
  Rules 1 to 3 hold for it as for any other. It's drawn over the piles, even what lands on them
  later. If it gets down as it's leaving by the side, it rests at the card's edge.
- The film runs until the last piece is down, and then for four seconds more, or for the rest of
  `loop` if that's given. In its last second the pieces fade, and then it starts again.
- Every piece is resting or gone by the time that the fade starts, which may be that very moment. If
  the card's fall without `loop` is over by then, `loop` changes no piece's path.
- Otherwise a release is also struck out if it, or an avalanche that it starts, wouldn't be over by
  then. A piece is only shed if it has time to get right down to the ground, or out of the picture.
- Pieces are due over the whole of `seconds`, even if `loop` is shorter. Those that are due too late
  are held back. No card is refused because its `loop` is too short for its fall.
- Each warning has a line of its own, after the output is written. If that can't be written, there's
  only the error.
- A `loop` of `null` is refused, as a `seconds` of `null` is.
- Spaces at the ends of the greeting's lines are left out, and a run of them is drawn as one.
  Unicode's line and paragraph separators count as spaces. Only `\n` starts a new line.
- A count over 100,000 is refused by its own limit, before the card's size is looked at. So that
  message doesn't give the most pieces for the card's height.
- An unknown field in a card is an error, and so is an output file that's the card itself.
