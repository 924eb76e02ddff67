# seedfall

Makes an animated SVG card. Winged seeds spin, leaves rock and glide, and snow drifts, all in the
same seeded gusts. They settle on branches, ledges and the ground, in piles that shed when they grow
too steep. Each release is tried ahead of time, and one that would cover the greeting, by its own
path or by an avalanche that it starts, is replaced by another.

## Running it

    stet release -o out/seedfall
    out/seedfall cards/autumn.json -o autumn.svg     # open it in a browser
    out/seedfall cards/winter.json --seed 12 > winter.svg
    out/seedfall cards/wide.json -o wide.svg         # snow that flows round a wide greeting
    out/seedfall cards/winter.json --counts          # falling, resting and gone, at each second

The SVG has no script, and repeats. A viewer that can't animate shows the finished piles. The exit
code is 2 for a mistake in the command or the card, and 3 if the output couldn't be written.

## Describing a card

A card is a JSON file, or `-` for standard input. Lengths are in pixels, from the top left.

    out/seedfall - -o thanks.svg <<'END'
    {
      "width": 480, "height": 320, "theme": "dawn",
      "greeting": {"text": "Thank you,\nMara", "x": 160, "y": 110, "width": 160, "height": 80},
      "mix": {"seeds": 60, "leaves": 90, "flakes": 40},
      "branches": [[[0, 70], [70, 52], [150, 58], [70, 60], [0, 86]]],
      "ledges": [[[350, 220], [480, 220], [480, 232], [350, 232]]]
    }
    END

| Field | What it gives | Default |
|-|-|-|
| `greeting` | The `text`, and the protected box that it's fitted into | required |
| `mix` | How many `seeds`, `leaves` and `flakes`, up to 100,000 of each, and see below | required |
| `width`, `height` | The card's size, up to 10,000 | 800, 560 |
| `ledges` | Closed outlines, each a list of `[x, y]`. Their tops catch whatever falls on them | none |
| `branches` | The same, but they catch only some of it, and hold shallower piles | none |
| `ground` | The depth of the ground along the bottom | 24 |
| `wind` | `breeze`, which blows left if it's negative, `gusts` and `around`, up to 1,000 pixels a second | 8, 70, 0 |
| `seconds` | How long pieces go on being released, up to 3,600 | 20 |
| `loop` | The film's whole length, a whole number of seconds from 2 to 7,200, and see below | the fall's, and 4 more |
| `seed` | Chooses the gusts and the releases | 1 |
| `theme` | `dusk`, `night` or `dawn` | `dusk` |

A card is refused if the pieces in its mix, all kinds together, times its height in pixels, come to
more than 20,000,000. So a card 560 high can have 35,714 pieces, and one 10,000 high can have 2,000.
The message says how many, and nothing is written.

A thousand pieces take a tenth of a second and about 1.5 MB, and many more than that will be slow in
a browser. At the limit, 35,714 on the winter card took 4 s and 330 MB of memory. On a card 10,000
wide they took 680 MB, and made a file of 83 MB. 2,000 flakes on a card 10,000 square took 3 s and
490 MB. A card that fills up is slow, since each piece that's held back is tried 200 times: 300,000
on a card 66 high took 55 s. So are hundreds of ledges above one another: 1,000 flakes took 5 to 20
s on 500 of them, and minutes on 2,000.

## Choosing how long the loop lasts

With `"loop": 45`, the film starts again after exactly 45 seconds, whatever the seed. Nothing is
sped up or slowed down. The last picture is held to fill the time, and the pieces fade in the final
second. `--counts` has a row for each second from 0 to 45.

If the fall is over before that final second, the pieces move just as they do without `loop`. If it
isn't, a release that would end too late is replaced by a quicker one, or else held back, with a
warning. So the last pieces tend to land high up, keep to the card's sides or blow away, and any
that are due in the final second or later are held back.

For a full fall, allow about 20 seconds more than `seconds` on a card 560 high, and more on a taller
one. The winter card, whose `seconds` is 26, holds nothing back in a loop of 40 on seeds 1 to 10.

A card whose loop is too short takes about twice as long to make. In still air it can take far
longer, since so many tries fail: 2,000 flakes on a card 10,000 square took 95 s and 730 MB in a
loop of 150.

## Carrying the fall round the greeting

A wide greeting casts a shadow: little falls above it or lands below it. With
`"wind": {"around": 150}`, the air parts above the box, hurries pieces past its sides and closes
beneath it, on top of the same breeze and gusts. `around` is a whole number from 0 to 1,000, and is
the most that this may add to the wind, in pixels a second. At 0 there's no such air.

Start with 150, which suits snow or leaves round a box 500 pixels wide, and try 250 for seeds. The
air does no more than it needs to, so beyond that, more only helps where room is short above or
below the box. Weaker air starts higher up, and closes lower down.

Where it can't help:
- If the box is less than 30 pixels from one side of the card, the air goes round by the other
  alone. If it's less than 30 from both, `around` has no effect.
- With under about 80 pixels above or below the box, or too weak an `around` for the room, the air
  only gets part of the way. Releases that would cover the box are still rejected, or held back.
- A wedge above the box and another beneath it stay clear. Put a ledge at least a third of the box's
  width below it, or twice that if the air goes by one side. A roof on the box catches less.
- Through narrow gaps, gusts or a strong breeze blow pieces off the card, and more may be lost than
  with an `around` of 0. A strong breeze also leaves the box's lee bare.

## What's proved, and what isn't

The proofs hold for every card, in a run that finishes. That every flight and avalanche ends is only
tested.

**The greeting.** Proved:
- The box that the pieces keep out of is the one in the card's JSON, and the backdrop is given the
  same box.
- No piece's disc enters it, at a keyframe or at any instant between two, whether the piece is
  falling, resting, sliding or shed.
- The keyframes that are written, with straight runs left out, pass through all of the piece's own
  at the right frames, and keep out of the box at every instant too.

That stops at the numbers. It's only tested that they're turned into the right SVG text, that each
drawing fits in its disc, that the still picture is the film's last, and that the lettering lies in
the box. A card is proved to be refused if its ground reaches into the box, or an outline is found
to. Finding that is only tested, against a plain model.

**The ground.** Proved:
- The ground that the pieces keep out of is the one in the card's JSON, and the backdrop is given
  the same one. It's never below the card's bottom edge.
- No piece's middle is below its surface at any keyframe, of the piece's own or of those that are
  written. A piece goes straight from each to the next, so none sinks or leaves by the bottom.

That stops at the numbers too. It's only tested that a shed piece rests in front of the piles just
when none can take it, that it's drawn over them, and that pieces aren't held back instead.

**The size.** Proved: no film is started for a card that's over the limit, and the check of the size
refuses only those. The message, the exit code and that nothing is written are only tested.

**The counts.** Proved:
- Each piece of the mix is in the film exactly once, or else was held back, and there are no others.
- A piece starts out of sight, moves while it's falling, keeps still while it rests, and is only
  gone when it's out of sight.
- At every frame, the counts of falling, resting and gone pieces are those that the keyframes give,
  and they add up to the number released.

It's only tested that each kind gets its share of the mix, that pieces aren't held back needlessly,
that the SVG draws each one once, and that `--counts` prints the right table.

**Resting.** Proved:
- Each stack's floor is the ground, or a top of one of the card's ledges or branches: within 0.05
  pixels of an edge that's level enough, with the shape just below it. So it's never a side or an
  underside.
- The lowest piece of a stack lies on that floor, and every other lies on the one below, which got
  there no later. Each is within 3 pixels of the stack's middle. Only the top one can leave.
- In the film's last picture, each piece that isn't gone lies on such a floor, or on another of the
  film's pieces.
- A piece that rests in front of the piles lies on the ground, between the card's sides.

The compiler lets only src/stack.stet start or end a rest. It's only tested that no other shape
hides a floor, that no top is overlooked, that a ledge stops each new piece that comes down on it,
that a lower pile catches a shed one, and that in the last picture each drawing touches what it lies
on.

**Shedding.** Proved:
- Once a landing's avalanche has played out, no pile is too steep, as NOTES.md defines that: on a
  level or sloping ledge, at its end, on a branch or on the ground. It may be during the avalanche.
- Nothing goes over the front of a pile unless it stands more than 8.6 pixels above its floor, and
  above any drift that has buried that.
- A landing sets nothing moving until after the frame in which the piece meets the pile.
- A landing that's refused, at any point of its avalanche, leaves the piles exactly as they were.

Landings aren't worked out in the order that they're seen, so the first of those says how the piles
end up, and not how they look at each frame. It's only tested that none stands too steep for two
seconds of the film. Refusing every landing would keep all four, so tests show that pieces do land,
slide and spill, that a branch holds its full depth, and that a drift grows over a fallen one.

**The parting air.** Proved:
- At any place and time, what it adds to the breeze and the gusts is no faster than the `around` in
  the card's JSON, and never blows upward.
- Nothing is added if `around` is 0, or the box is less than 30 pixels from both sides.

All the proofs above hold whatever `around` is. Air that did nothing would keep these two, so it's
only tested that it carries pieces round, smoothly and spread out, and that fewer blow away. It's
also only tested that a piece in flight keeps going down, and that a seed's gusts stay the same.

**The loop.** Proved:
- The film that's drawn lasts for the `loop` in the card's JSON, whatever the seed. The fade and
  every piece's motion are timed by that one length.
- Every piece's last keyframe is at least a second before the film's end.
- If the fall without `loop` is over by then, the film has just the same pieces, on the same paths.

All the proofs above hold whatever `loop` is. Holding every piece back from a loop that's too short
would keep these, so it's only tested that it still has those that can get down in time, unhurried.
It's also only tested that the times are turned into the right SVG text, and that a card without
`loop` is as it was.

**The same picture each time.** The compiler checks that making it uses no clock, no outside random
numbers and no other input than the card. That a seed repeats is tested too.

**Checked on every run,** with a panic if it fails: all of a film's pieces were kept out of the
film's own box and ground, none starts below the ground or is left in the air, no drawing is
stretched, each step of a flight moves, and a shed piece's way down is still clear of both. So is
the size of the greeting's font, which browsers limit.

How the pieces move is only tested. test/audit.py reads finished SVGs as a viewer would, for the
example cards, three with deep snow, 59 random ones, 22 in parting air and 21 with a `loop`. It
checks the box, the ground, the still picture, the lettering, the scenery, the support of every
rest, what's drawn in front, that ledges catch, the steepness of the piles, the timing and the
counts. It also spoils an SVG in 28 ways, and has to notice each.
