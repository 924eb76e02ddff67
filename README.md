# seedfall

Makes an animated SVG card. Winged seeds spin, leaves rock and glide, and snow drifts, all in the
same seeded gusts. They settle on branches, ledges and the ground, in piles that shed when they grow
too steep. Each release is tried ahead of time, and one that would cover the greeting, by its own
path or by an avalanche that it starts, is replaced by another.

## Running it

    stet release -o out/seedfall
    out/seedfall cards/autumn.json -o autumn.svg     # open it in a browser
    out/seedfall cards/winter.json --seed 12 > winter.svg
    out/seedfall cards/wide.json -o wide.svg         # snow that flows round a wide greeting
    out/seedfall cards/winter.json --counts          # falling, resting and gone, at each second

The SVG has no script, and repeats. A viewer that can't animate shows the finished piles. The exit
code is 2 for a mistake in the command or the card, and 3 if the output couldn't be written.

Warnings go to standard error, with or without `--counts`, and the command still succeeds. You get
every one that applies: for each ledge that can catch nothing, for a loop that's too short, and for
pieces that were held back.

Different cards can be pasted into one web page, and each looks as it does alone, whichever are
hidden. The very same picture can't be pasted twice, since the second copy has no sky while the
first is hidden. Make the second with another `--seed`, or show the file with `<img>`.

## Describing a card

A card is a JSON file, or `-` for standard input. Lengths are in pixels, from the top left.

    out/seedfall - -o thanks.svg <<'END'
    {
      "width": 480, "height": 320, "theme": "dawn",
      "greeting": {"text": "Thank you,\nMara", "x": 160, "y": 110, "width": 160, "height": 80},
      "mix": {"seeds": 60, "leaves": 90, "flakes": 40},
      "branches": [[[0, 70], [70, 52], [150, 58], [70, 60], [0, 86]]],
      "ledges": [[[350, 220], [480, 220], [480, 232], [350, 232]]]
    }
    END

| Field | What it gives | Default |
|-|-|-|
| `greeting` | The `text`, and the protected box that it's fitted into | required |
| `mix` | How many `seeds`, `leaves` and `flakes`, up to 100,000 of each, and see below | required |
| `width`, `height` | The card's size, up to 10,000 | 800, 560 |
| `ledges` | Closed outlines, each a list of `[x, y]`. Their tops catch what falls on them, within the limits below | none |
| `branches` | The same, but they catch only some of it, and hold shallower piles | none |
| `ground` | The depth of the ground along the bottom | 24 |
| `wind` | `breeze`, which blows left if it's negative, `gusts` and `around`, up to 1,000 pixels a second | 8, 70, 0 |
| `seconds` | How long pieces go on being released, up to 3,600 | 20 |
| `loop` | The film's whole length, a whole number of seconds from 2 to 7,200, and see below | the fall's, and 4 more |
| `seed` | Chooses the gusts and the releases | 1 |
| `theme` | `dusk`, `night` or `dawn` | `dusk` |

To be sure of catching pieces, a ledge's top has to be:
- No steeper than 4 in 5, which is just under 39°. That's judged edge by edge, however short the
  edge, so a 45° roof stays bare, and so does a level shelf with a 1-pixel zigzag on top.
- At least 7 pixels wide, or 10 at the card's right edge, and a tenth of a pixel thick. A smaller
  top may be missed.
- Inside the card, at least 1.2 pixels below its upper edge, and above the ground.
- Clear enough of the greeting's box for a piece to lie there. The smallest flake reaches 5.5 pixels
  above a top and 2.9 below it, and other pieces need more.

A warning names each ledge, such as `ledges[1]`, that would have nowhere for any kind of piece to
rest even if it were the card's only outline. The mix makes no difference. There's none for a ledge
that's merely hidden or sheltered, or for a branch.

A card is refused if the pieces in its mix, all kinds together, times its height in pixels, come to
more than 20,000,000. So a card 560 high can have 35,714 pieces, and one 10,000 high can have 2,000.
The message says how many, and nothing is written.

A thousand pieces take a tenth of a second and about 1.5 MB, and many more than that will be slow in
a browser. At the limit, 35,714 on the winter card took 4 s and 330 MB of memory. On a card 10,000
wide they took 680 MB, and made a file of 83 MB. 2,000 flakes on a card 10,000 square took 3 s and
490 MB. A card that fills up is slow, since each piece that's held back is tried 200 times: 300,000
on a card 66 high took 55 s. So are hundreds of ledges above one another: 1,000 flakes took 5 to 20
s on 500 of them, and minutes on 2,000.

## The greeting's lettering

Each line reads in the direction of its own first letter, or left to right if it has none, and is
centered in the box. Digits, punctuation and emoji aren't letters. That goes for still viewers too.

A viewer's font can't be known, so the lettering errs on the small side. It's sized to fit even if
plain English is drawn a fifth wider than usual, and every other character is wider by half the
font's size. Plain English is A to Z, a to z, digits, spaces and `. , ' !`. It fills about four
fifths of the box's width, and other alphabets a little over half.

So the limit is about a fifth wider than Times Italic for plain English. For other characters it's
the font's size, or 1.18 times that for a capital, and 1.5 for an emoji or a Chinese character. A
line that's wider on average, such as a row of `⟹`, can stick out of the box in a still viewer such
as librsvg, though a browser squeezes it to fit. In any viewer, the tip of a letter may reach
outside, as with "Jeff".

## Choosing how long the loop lasts

With `"loop": 45`, the film starts again after exactly 45 seconds, whatever the seed. Nothing is
sped up or slowed down. The last picture is held to fill the time, and the pieces fade in the final
second. `--counts` has a row for each second from 0 to 45.

If the fall is over before that final second, the pieces move just as they do without `loop`. If it
isn't, a warning gives the shortest `loop` that the fall does fit, for the seed in use. The card is
still made, but a release that would end too late is replaced by a quicker one, or else held back.
So pieces tend to land high up, keep to the card's sides or blow away, and any that are due in the
final second or later are held back.

For a full fall, allow about 20 seconds more than `seconds` on a card 560 high, and more on a taller
one. The winter card, whose `seconds` is 26, holds nothing back in a loop of 40 on seeds 1 to 10.

A card whose loop is too short takes about twice as long to make. In still air it can take far
longer, since so many tries fail: 2,000 flakes on a card 10,000 square took 95 s and 730 MB in a
loop of 150.

## Carrying the fall round the greeting

A wide greeting casts a shadow: little falls above it or lands below it. With
`"wind": {"around": 150}`, the air parts above the box, hurries pieces past its sides and closes
beneath it, on top of the same breeze and gusts. `around` is a whole number from 0 to 1,000, and is
the most that this may add to the wind, in pixels a second. At 0 there's no such air.

Start with 150, which suits snow or leaves round a box 500 pixels wide, and try 250 for seeds. The
air does no more than it needs to, so beyond that, more only helps where room is short above or
below the box. Weaker air starts higher up, and closes lower down.

Where it can't help:
- If the box is less than 30 pixels from one side of the card, the air goes round by the other
  alone. If it's less than 30 from both, `around` has no effect.
- With under about 80 pixels above or below the box, or too weak an `around` for the room, the air
  only gets part of the way. Releases that would cover the box are still rejected, or held back.
- A wedge above the box and another beneath it stay clear. Put a ledge at least a third of the box's
  width below it, or twice that if the air goes by one side. A roof on the box catches less.
- Through narrow gaps, gusts or a strong breeze blow pieces off the card, and more may be lost than
  with an `around` of 0. A strong breeze also leaves the box's lee bare.

## What's proved, and what isn't

The proofs hold for every card, whatever its `around` and `loop`. They share four gaps, which are
only tested:
- **Finishing.** That every flight and avalanche comes to an end.
- **Reading.** The box, the ground, the wind and `loop` are proved to be those in the card's JSON.
  The card's size, its mix and its outlines aren't.
- **Writing.** The proofs are about the numbers that say where each piece is, and when. They don't
  cover turning those into the SVG, its still picture or the `--counts` table, drawing the scenery
  and the lettering, or printing the warnings.
- **Holding back.** A film that held every piece back would break none of the rules on how pieces
  move and rest. Tests show that they're released, land, slide and spill when they can.

**The greeting.** Proved:
- Each piece is treated as a disc, and no disc enters the box at any instant, whether the piece is
  falling, resting, sliding or shed.
- The SVG is given fewer points for a straight run, but the path and its timing are the same.
- A card is refused if its ground reaches into the box, or if a ledge or a branch is found to.

Only tested: finding such a ledge or branch, and that each drawing fits in its disc. So are the
lettering's direction and its fit, which goes by an estimate of its size.

**The ground.** Proved: no piece's middle is ever below the ground's surface, which is never below
the card's bottom edge. So none sinks or leaves by the bottom.

**The size.** Proved: no film is started for a card that's over the limit, and no other card is
refused for having too many pieces for its height.

Only tested: the message, the exit code and that nothing is written.

**The counts.** Proved:
- Each piece of the mix is in the film exactly once, or else was held back, and there are no others.
- A piece starts out of sight, moves while it's falling, keeps still while it rests, and is only
  gone when it's out of sight.
- At every frame, the counts of falling, resting and gone pieces match what the pieces are doing,
  and add up to the number released.

Only tested: that there are as many seeds, leaves and flakes as the mix asks for.

**Resting.** A pile is a row of narrow stacks. Proved:
- Each stack stands on the ground, or on a top of a ledge or a branch that's level enough. It's
  never on a side or an underside.
- Each piece in a stack lies on its floor, or on the piece below, which got there no later. Only the
  top piece can leave.
- The only other place to rest is on the ground in front of the piles, between the card's sides.
- In the last picture, each piece that isn't gone lies on such a floor, or on another piece.

Only tested:
- No top is overlooked, and none that's hidden by another shape is used.
- A ledge stops each new piece that comes down on it.
- A ledge gets a warning just if it has nowhere for a piece to rest.
- A shed piece is caught by a lower pile if one can take it, and otherwise is drawn in front.
- In the last picture, each drawing touches what it lies on.

**Shedding.** Proved:
- In the last picture no pile is too steep, as NOTES.md defines that: on a ledge, at its end, on a
  branch or on the ground.
- A pile only sheds over the front if it's more than 8.6 pixels deep, measured from its floor, or
  from the top of a drift that has buried that.
- An avalanche doesn't start until after the piece that causes it has met the pile.
- A landing that's struck out, even partway through its avalanche, leaves the piles as they were.

How steep the piles are earlier in the film isn't proved. On the cards that are tested none stays
too steep for two seconds, but one that's fed as fast as it sheds can. It's also only tested that a
branch holds its full depth, and that a drift grows over a fallen branch.

**The parting air.** Proved:
- What it adds to the breeze and the gusts is never faster than `around`, and never blows upward.
- Nothing is added if `around` is 0, or the box is less than 30 pixels from both sides.

Only tested: that it does carry pieces round, smoothly and spread out, that fewer blow away, that a
piece in flight keeps going down, and that a seed's gusts stay the same.

**The loop.** Proved:
- The film's length is `loop`, whatever the seed.
- No piece moves in the film's last second.
- If the fall is over by then anyway, fitting it to the loop changes no piece's path.
- Otherwise there's a warning, which gives the shortest loop that the fall fits. So fitting a fall
  to a loop never changes it without one.

Only tested: that everything in the SVG repeats together after that length, and fades in the last
second; that `loop` has no other effect on the fall, such as speeding it up; that a loop that fits
is never mentioned; and that a card without `loop` falls as it did before there was such a field.

**The same picture each time.** The compiler checks that making it uses no clock, no outside random
numbers and no other input than the card. That a seed repeats is tested too.

**Checked on every run.** The command stops with a panic, and writes nothing, unless:
- Every piece was kept out of the same box and ground, and none starts below the ground.
- No piece is left in the air at the end, or stops there on its way down.
- A shed piece's way down is still clear when it takes it.
- No drawing is stretched, and the greeting's font isn't too large for Chromium.

**The tests.** How the pieces move is only tested. test/audit.py reads finished SVGs as a viewer
would, for the example cards, three with deep snow, 59 random ones, 22 in parting air and 21 with a
`loop`. It checks the box, the ground, the still picture, where the lettering is placed, the
scenery, the support of every rest, what's drawn in front, that ledges catch, the steepness of the
piles, the timing and the counts. It also spoils an SVG in 29 ways, and has to notice each. It
snows on 100 doubtful ledges, to check which get a warning.

test/viewers.py has Chromium and librsvg draw cards in the font Liberation Serif, and is skipped if
any of those is missing. It checks the order of mixed lines, that the common alphabets stay in the
box, and that cards look the same together in a page as alone. Other viewers and fonts aren't tried.
