# seedfall

Makes an animated SVG card. Winged seeds spin, leaves rock and glide, and snow drifts, all in the
same seeded gusts. They settle on branches, ledges and the ground, in piles that shed when they grow
too steep. Each release is tried ahead of time, and one that would cover the greeting, by its own
path or by an avalanche that it starts, is replaced by another.

## Running it

    stet release -o out/seedfall
    out/seedfall cards/autumn.json -o autumn.svg     # open it in a browser
    out/seedfall cards/winter.json --seed 12 > winter.svg
    out/seedfall cards/winter.json --counts          # falling, resting and gone, at each second

The SVG has no script, and repeats. A viewer that can't animate shows the finished piles. The exit
code is 2 for a mistake in the command or the card, and 3 if the output couldn't be written.

## Describing a card

A card is a JSON file, or `-` for standard input. Lengths are in pixels, from the top left.

    out/seedfall - -o thanks.svg <<'END'
    {
      "width": 480, "height": 320, "theme": "dawn",
      "greeting": {"text": "Thank you,\nMara", "x": 160, "y": 110, "width": 160, "height": 80},
      "mix": {"seeds": 60, "leaves": 90, "flakes": 40},
      "branches": [[[0, 70], [70, 52], [150, 58], [70, 60], [0, 86]]],
      "ledges": [[[350, 220], [480, 220], [480, 232], [350, 232]]]
    }
    END

| Field | What it gives | Default |
|-|-|-|
| `greeting` | The `text`, and the protected box that it's fitted into | required |
| `mix` | How many `seeds`, `leaves` and `flakes`, up to 100,000 of each | required |
| `width`, `height` | The card's size, up to 10,000 | 800, 560 |
| `ledges` | Closed outlines, each a list of `[x, y]`. Their tops catch whatever falls on them | none |
| `branches` | The same, but they catch only some of it, and hold shallower piles | none |
| `ground` | The depth of the ground along the bottom | 24 |
| `wind` | `breeze`, which blows left if it's negative, and `gusts`, up to 1,000 pixels a second | 8, 70 |
| `seconds` | How long pieces go on being released, up to 3,600 | 20 |
| `seed` | Chooses the gusts and the releases | 1 |
| `theme` | `dusk`, `night` or `dawn` | `dusk` |

A thousand pieces take a tenth of a second and about 1.5 MB, and many more than that will be slow in
a browser. 60,000 on the winter card took 20 s and 900 MB of memory. 300,000 took over 100 s.

## What's proved, and what isn't

Proved, for every card:
- No piece's disc enters its protected box, at a keyframe or at any instant between two, whether
  it's falling, resting, sliding or shed.
- A piece starts out of sight, keeps still while it rests, and is only gone when it's out of sight.
- At every frame, the counts of falling, resting and gone pieces are those that the keyframes give,
  and they add up to the number released.
- In each stack of resting pieces, the lowest lies at the stack's floor, and every other lies on the
  one below, which got there no later. Only the top one can leave.

Checked on every run: each piece of the mix ends up resting, gone or held back, and all were kept
out of the same box.

Only tested:
- That the SVG plays those keyframes, that each drawing fits in its disc, and that the box is the
  one the card gave. test/audit.py reads finished SVGs, and checks the box, the supports and the
  counts in them.
- That a stack's floor is on a ledge, a branch or the ground, and that scenery in the box is refused.
- That piles shed until none is too steep, and that a rejected release leaves them as they were.
- How the pieces move, that the text fits, and that a seed repeats.
