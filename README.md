# seedfall

seedfall makes an animated greeting card, as an SVG file that plays in a browser. You give it a
greeting, some branches and ledges, and a mix of things to fall. Winged seeds spin, leaves rock and
glide, and snow drifts, all in the same gusts. They settle in piles that shed when they grow too
steep.

Nothing ever covers the greeting. seedfall tries each piece's release ahead of time, and picks
another if the piece, or an avalanche that it starts, would enter the greeting's box.

## Your first card

In this folder, build the command and then give it a card's description:

```sh
stet release -o out/seedfall
out/seedfall - -o thanks.svg <<'END'
{
  "width": 480, "height": 320, "theme": "dawn",
  "greeting": {"text": "Thank you,\nMara", "x": 160, "y": 110, "width": 160, "height": 80},
  "mix": {"seeds": 60, "leaves": 90, "flakes": 40},
  "branches": [[[0, 70], [70, 52], [150, 58], [70, 60], [0, 86]]],
  "ledges": [[[350, 220], [480, 220], [480, 232], [350, 232]]]
}
END
```

Open thanks.svg in a browser. Seeds, leaves and snow fall round the greeting, and settle on the
branch at the left, the ledge at the right and the ground. Then they fade, and the film starts
again. The file has no script, and a viewer that can't animate shows the finished piles.

## Using the command

The command reads a card from a JSON file, or from standard input if you name `-`. It prints the
picture, or saves it to the file that follows `-o`. The folder cards/ has three cards to start from:

```sh
out/seedfall cards/autumn.json -o autumn.svg
out/seedfall cards/wide.json -o wide.svg         # snow that flows round a wide greeting
out/seedfall cards/winter.json --seed 12 > winter.svg
out/seedfall cards/winter.json --counts          # falling, resting and gone, at each second
```

The same card and seed always give the same picture, so try another `--seed` for another fall.

The exit code is 2 for a mistake in the command or the card, and 3 if the output couldn't be
written. Warnings go to standard error, with or without `--counts`, and the command still succeeds.
You get every one that applies: for each ledge that can catch nothing, for a loop that's too short,
and for pieces that were held back because no clear release was found for them.

Different cards can be pasted into one web page, and each looks as it does alone, whichever are
hidden. The very same picture can't be pasted twice, since the second copy has no sky while the
first is hidden. Make the second with another `--seed`, or show the file with `<img>`.

## Describing a card

A card needs only a `greeting` and a `mix`. Lengths are in pixels, from the top left.

| Field | What it gives | Default |
|-|-|-|
| `greeting` | The `text`, and the protected box that it's fitted into | required |
| `mix` | How many `seeds`, `leaves` and `flakes`, up to 100,000 of each, and see below | required |
| `width`, `height` | The card's size, up to 10,000 | 800, 560 |
| `ledges` | Closed outlines, each a list of `[x, y]`. Their tops catch what falls on them, within the limits below | none |
| `branches` | The same, but they catch only some of it, and hold shallower piles | none |
| `ground` | The depth of the ground along the bottom | 24 |
| `wind` | `breeze`, which blows left if it's negative, `gusts` and `around`, up to 1,000 pixels a second | 8, 70, 0 |
| `seconds` | How long pieces go on being released, up to 3,600 | 20 |
| `loop` | The film's whole length, a whole number of seconds from 2 to 7,200, and see below | the fall's, and 4 more |
| `seed` | Chooses the gusts and the releases | 1 |
| `theme` | `dusk`, `night` or `dawn` | `dusk` |

A card is refused if its ground, a ledge or a branch reaches into the greeting's box.

### Ledges

To be sure of catching pieces, a ledge's top has to be:
- No steeper than 4 in 5, which is just under 39°. That's judged edge by edge, however short the
  edge, so a 45° roof stays bare, and so does a level shelf with a 1-pixel zigzag on top.
- At least 7 pixels wide, or 10 at the card's right edge, and a tenth of a pixel thick. A smaller
  top may be missed.
- Inside the card, at least 1.2 pixels below its upper edge, and above the ground.
- Clear enough of the greeting's box for a piece to lie there. The smallest flake reaches 5.5 pixels
  above a top and 2.9 below it, and other pieces need more.

A warning names each ledge, such as `ledges[1]`, that would have nowhere for any kind of piece to
rest even if it were the card's only outline. The mix makes no difference. There's none for a ledge
that's merely hidden or sheltered, or for a branch.

### How many pieces

A card is refused if the pieces in its mix, all kinds together, times its height in pixels, come to
more than 20,000,000. So a card 560 high can have 35,714 pieces, and one 10,000 high can have 2,000.
The message says how many, and nothing is written.

The piles can only take pieces so fast. Most of a mix that's too thick for them blows away, with no
warning, as 89% of 10,000 flakes did when they were released in 3 seconds. To land more, raise
`seconds`.

### The greeting's lettering

Each line reads in the direction of its own first letter, or left to right if it has none, and is
centered in the box. Digits, punctuation and emoji aren't letters. That goes for still viewers too.

A viewer's font can't be known, so the lettering errs on the small side. It's sized to fit even if
plain English is drawn a fifth wider than usual, and every other character is wider by half the
font's size. Plain English is A to Z, a to z, digits, spaces and `. , ' !`. It fills about four
fifths of the box's width, and other alphabets a little over half.

So the limit is about a fifth wider than Times Italic for plain English. For other characters it's
the font's size, or 1.18 times that for a capital, and 1.5 for an emoji or a Chinese character. A
line that's wider on average, such as a row of `⟹`, can stick out of the box in a still viewer such
as librsvg, though a browser squeezes it to fit. In any viewer, the tip of a letter may reach
outside, as with "Jeff".

### Choosing how long the loop lasts

With `"loop": 45`, the film starts again after exactly 45 seconds, whatever the seed. Nothing is
sped up or slowed down. The last picture is held to fill the time, and the pieces fade in the final
second. `--counts` has a row for each second from 0 to 45.

If the fall is over before that final second, the pieces move just as they do without `loop`. If it
isn't, a warning gives the shortest `loop` that the fall does fit, for the seed in use. The card is
still made, but a release that would end too late is replaced by a quicker one, or else held back.
So pieces tend to land high up, keep to the card's sides or blow away, and any that are due in the
final second or later are held back.

For a full fall, allow about 20 seconds more than `seconds` on a card 560 high, and more on a taller
one. The winter card, whose `seconds` is 26, holds nothing back in a loop of 40 on seeds 1 to 10.

### Carrying the fall round the greeting

A wide greeting casts a shadow: little falls above it or lands below it. With
`"wind": {"around": 150}`, the air parts above the box, hurries pieces past its sides and closes
beneath it, on top of the same breeze and gusts. Paths bend smoothly, and pieces come down spread
out. `around` is a whole number from 0 to 1,000, and is the most that this may add to the wind, in
pixels a second. At 0 there's no such air.

Start with 150, which suits snow or leaves round a box 500 pixels wide, and try 250 for seeds. The
air does no more than it needs to, so beyond that, more only helps where room is short above or
below the box. Weaker air starts higher up, and closes lower down.

There are limits to what the air can do:
- If the box is less than 30 pixels from one side of the card, the air goes round by the other
  alone. If it's less than 30 from both, `around` has no effect.
- With under about 80 pixels above or below the box, or too weak an `around` for the room, the air
  only gets part of the way. Releases that would cover the box are still rejected, or held back.
- A wedge above the box and another beneath it stay clear. Put a ledge at least a third of the box's
  width below it, or twice that if the air goes by one side. A roof on the box catches less.
- Through narrow gaps, gusts or a strong breeze blow pieces off the card, and more may be lost than
  with an `around` of 0. A strong breeze also leaves the box's lee bare.

## Large and slow cards

A thousand pieces take a tenth of a second and make a file of about 1.5 MB. Many more than that will
be slow in a browser. These kinds of card also take longer to make:
- **The largest mixes take a few seconds.** 35,714 pieces on the winter card took 4 seconds and
  330 MB of memory. On a card 10,000 wide they took 680 MB, and made a file of 83 MB. 2,000 flakes
  on a card 10,000 square took 3 seconds and 490 MB.
- **A card that fills up is slow,** since each piece that's held back is tried 200 times. 300,000
  pieces on a card 66 high took 55 seconds.
- **In still air, a box right across a large card is slow, and lands nothing.** 9,000 flakes on a
  card 3840 by 2160 took about 90 seconds.
- **A loop that's too short takes about twice as long.** In still air it can take far longer, since
  so many tries fail. 2,000 flakes on a card 10,000 square took 95 seconds and 730 MB in a loop of
  150.
- **Hundreds of ledges above one another are slow.** 1,000 flakes took 5 to 20 seconds on 500 of
  them, and minutes on 2,000.

## What's proved, and what's only tested

seedfall is written in Stet, whose compiler proves these rules for every card:
- **The greeting stays clear.** Each piece is treated as a disc, and no disc enters the box at any
  instant, whether it's falling, resting, sliding or shed. That goes for the paths that are given
  to the SVG too, which have fewer points.
- **Nothing sinks.** No piece's middle is ever below the ground's surface or the card's bottom edge.
- **The counts add up.** Each piece of the mix is in the film exactly once, or else was held back.
  It starts out of sight, moves while it's falling, keeps still while it rests, and is only gone
  when it's out of sight. At every frame, the counts match what the pieces are doing.
- **Nothing rests in mid-air.** A resting piece lies on the ground, on a level enough top of a ledge
  or a branch, or on a piece that got there no later. Nothing leaves from under another piece.
- **Steep piles shed.** In the last picture no pile is too steep, as NOTES.md defines that. An
  avalanche starts only after the piece that causes it has met the pile, and a landing that's struck
  out leaves the piles as they were.
- **The parting air keeps to its limit.** What it adds to the wind is never faster than `around`,
  and never blows upward.
- **The loop is exact.** The film's length is `loop`, and no piece moves in its last second. If the
  fall fits, no path changes. Otherwise there's a warning, with the shortest loop that it fits.
- **The size limit is exact.** No film is started for a card that's over it, and no other card is
  refused for having too many pieces for its height.

The compiler also checks that a picture depends on no clock or other input than the card and its
seed.

Some rules are checked on every run instead, and the command stops and writes nothing if one is
broken. It checks that every piece was kept out of the same box and ground, that none starts below
the ground or stops in the air, and that a shed piece's way down is still clear when it takes it. It
also checks that no drawing is stretched, and that the font isn't too large for Chromium.

The rest is only tested, and these are the gaps that matter most:
- The proofs are about the numbers that say where each piece is. Writing those as an SVG or a table
  is only tested, as are the scenery, the lettering, the printing of messages, and that each drawing
  fits in its disc and touches what it lies on.
- The box, the ground, the wind and `loop` are proved to be those in the JSON. Reading the size, the
  mix and the outlines is only tested, and so is finding an outline that reaches into the box.
- A film that held every piece back would break none of the proved rules. Only tests show that
  pieces are released in the right numbers, move as they should, go round in parting air and come
  down in the end. The same goes for which ledges catch them, and which get a warning.
- How steep the piles are before the last picture isn't proved. On the cards that are tested none
  stays too steep for two seconds, but one that's fed as fast as it sheds can.

## Changing the program

NOTES.md has the rules that a change has to keep. Check one with `stet prove --thorough`, and then
`stet test --thorough --scripts`, which runs the tests in src/ and these scripts in test/:
- audit.py reads the finished SVGs of over a hundred cards as a viewer would, and checks the rules
  on them. audit_itself.py spoils an SVG in 30 ways, and the audit has to notice each.
- viewers.py has Chromium and librsvg draw greetings, and Chromium draw several cards in one page.
  It's skipped without those two and the font Liberation Serif. No other viewer or font is tried.
- run.sh tries real files, exit codes and the largest cards.

To read the code, start at src/director.stet, which chooses the releases. It asks flight.stet how a
piece moves, lane.stet what it meets and piles.stet to land it. landing.stet plays out the
avalanche, by the slopes that steepness.stet measures. animation.stet and backdrop.stet then draw
the film.
