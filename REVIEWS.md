# Reviews

## 2027-01-09, at 25f5193

Two small bugs, both in the lettering. None was found in the fall, the counts or `loop`.

### Tried
- 5,000 random cards through test/audit.py, with narrow cards, thin and crossing scenery, gales,
  parting air and tight loops. None panicked. 21 failed its check of steepness: see question 3.
- 300 random cards without `loop` gave the same bytes as the build before that field. In the
  shortest loop that each fits, only the times differed.
- Live playback in Chromium, as an image, a background and an object: a loop of 8 faded and came
  round on time. Paused frames of loops of 45 and 7,200 were right too.
- Odd values of `loop` and `--seed`, odd greetings, cut and doubled JSON, cards 1 pixel wide or
  high, the largest mixes, and an outline of 200,000 corners.
- Output through a link, two runs saving to one file, a write that fails midway (the old picture is
  kept), and the program piped into itself.

### Bugs
1. **A right-to-left greeting is drawn out of order, if it ends in punctuation or has a Latin word.**

       {"greeting": {"text": "שנה טובה!", "x": 250, "y": 150, "width": 300, "height": 100}, "mix": {}}

   The `!` ends the sentence, so it belongs at the left. Chromium draws it at the right, before the
   first word. Arabic `عيد مبارك!` is the same. In `שלום Anna ומשפחה` ("Hello Anna and family") the
   first word is drawn at the left, so it reads "and family Anna Hello". The card is accepted with
   no warning, and its message is wrong to anyone who can read it. Wrapping the first text in U+2067
   and U+2069 shows the right picture.

2. **A short greeting can reach outside its box.**

       {"greeting": {"text": "Jeff", "x": 700, "y": 150, "width": 100, "height": 100}, "mix": {}}

   README.md says that the text is fitted into the box. In Chromium, on a machine without Georgia,
   the last `f` goes about 3 pixels past the box's right side, and here the card's edge cuts its tip
   off. `jiff` in a box 100 by 130 crosses both sides, and the accent of `Ấ` crosses the top of a box
   300 by 100. It's only a blemish, and test/audit.py doesn't measure the letters themselves.

### For the owner to decide
README.md or NOTES.md names each of these gaps. `G` stands for
`"greeting": {"text": "Happy holidays", "x": 250, "y": 150, "width": 300, "height": 100}`.

1. **Should a loop that spoils the fall give a warning, or be refused?** It can change nearly every
   path, and not only the last ones, while holding nothing back. Then nothing is said.
   - `{G, "mix": {"flakes": 1000}, "seconds": 3, "loop": 10}`: the snow bunches at the sides and
     blows away, and the sky is empty from second 6. 21 flakes come to rest, against 567 without
     `loop`. Standard error is empty, and `--counts` says "1000 released, 0 held back".
   - `{G, "width": 1080, "height": 1920, "mix": {"flakes": 1000}, "loop": 30}`: 62 come to rest,
     against 360, again with no warning.
   - `{G, "mix": {"flakes": 1000}, "wind": {"breeze": 0, "gusts": 0}, "loop": 10}`: it warns of 735
     held back, but the other 265 only graze the card's sides. Nothing lands, so the still picture
     has no snow.
2. **Is a wait of a minute acceptable for a card that's otherwise made in seconds?**
   - `{G, "width": 3840, "height": 2160, "mix": {"flakes": 9000}, "wind": {"breeze": 0, "gusts": 0},
     "loop": 45}` took 50 s with `--counts`, against 2 s without `loop`. Only then does it say that
     5,255 were held back.
   - 1,000 flakes on 500 full-width ledges, 0.4 thick and 1 apart, took 94 s beside two other runs.
     README.md gives 5 to 20 s for that many ledges.
3. **May a pile stay too steep for as long as it's shedding?** README.md said that tests show none
   standing too steep for two seconds. On this card the ledge's pile is 7.2 pixels deep, against the
   limit of 6.6, from second 5 to 15.5. It sheds a leaf in every frame, and another takes its place,
   so this looks harmless. Of the 21 random cards, 11 had a pile too steep for two seconds on end,
   and in the other 10 it only was at each moment that the audit looks. All ended within the limit.

       {"width": 60, "height": 200, "mix": {"leaves": 1000},
        "greeting": {"text": "Joy", "x": 0, "y": 150, "width": 20, "height": 20},
        "ledges": [[[49, 20], [56, 20], [56, 25], [49, 25]]]}

## 2027-01-09, a second look, at f836947

One more bug in the lettering. None was found in the fall, the counts or the command. The code
hasn't changed since the review above, so its bugs and questions still stand.

### Tried
- Viewers that can't animate: librsvg 2.54, with files of up to 74 MB, and Chromium with animation
  turned off. Both show the finished piles. Also two cards in one web page.
- The box, pixel by pixel, in 216 of Chromium's frames, with a roof that sheds, gales, parting air
  and a loop of 7,200. No piece touched it.
- 1,078 larger random cards through test/audit.py, with stairs, ovals, hollow frames, doubled
  outlines and corners 100,000 pixels away. None panicked, and 16 failed its check of steepness.
  - 15 were too steep only for a while, as in question 3 above. Of five that I followed, the
    longest stood for 3.6 seconds.
  - One is the audit's mistake. Given one outline twice as a ledge and once as a branch, it holds
    the pile to a branch's depth, though the ledge is in front.
- README.md's advice on `around`, on eight cards at seven strengths, and on the length of a loop.
- The test build and the release give the same bytes, as do `--seed` and `seed`, out to 64 bits.
- Every character that a greeting may hold comes out unchanged, in well-formed XML.
- Cards from a socket, a non-blocking pipe and a partly read file, in other encodings, and with
  repeated or misspelled fields. Closed streams, and output appended to the card, which is refused.

### Bugs
1. **In librsvg, a greeting in Cyrillic or Greek capitals runs out of its box, and can be cut off.**

       {"theme": "night", "mix": {},
        "greeting": {"text": "С НОВЫМ ГОДОМ", "x": 50, "y": 150, "width": 700, "height": 140}}

   README.md says that the text is fitted into the box, that only the tip of a letter can reach
   outside, and that the card suits a viewer that can't animate. librsvg is a common one, behind
   many Linux image viewers and converters. It draws this line wider than the whole card, which cuts
   off part of the first letter and half of the last. In a box 300 by 100 the line sticks out by
   nearly 40 pixels on each side, where pieces are free to lie. `ΚΑΛΑ ΧΡΙΣΤΟΥΓΕΝΝΑ` and `ØÆŒ ÉÈ…`
   cross both sides too. Chromium keeps all three in the box, and the English greetings that I tried
   fit in both. This machine has no Georgia.

### For the owner to decide
`G` is as above. NOTES.md or README.md names the limits behind 1, 2 and 3.

1. **Should a ledge that can catch nothing give a warning?** Tops steeper than about 39° catch
   nothing, and that's judged edge by edge, however short the edge. With
   `{G, "mix": {"flakes": 1000}}` and one ledge, nothing is said in either of these cases:
   - An ordinary 45° roof, `[[40, 420], [140, 320], [240, 420]]`, stays bare, and the snow falls
     through it. With its peak at 342 it holds 42 flakes.
   - A level shelf from `[40, 400]` to `[240, 420]` holds 206. Give its top a 1-pixel zigzag, as a
     traced drawing might have (`[40, 400], [41, 401], [42, 400]`, …), and it holds none.
2. **Should a mix that's too thick for the piles always give a warning?** NOTES.md says that it's
   held back, but most of the excess is swapped for releases that blow away, without a word.
   - `{G, "mix": {"flakes": 10000}, "seconds": 3}`: 89% blow away, against 43% of 1,000 flakes.
     Only 1,056 land, and none is held back.
   - `{G, "mix": {"flakes": 10000}, "wind": {"breeze": 0, "gusts": 0}}` does warn, of 2,284. But
     another 4,928 leave by the sides, in still air, and much of the rest falls in narrow ropes.
3. **Should a greeting that leaves no way down be found out sooner?** This is the wait of question 2
   above, with no `loop`. A caption across the foot of a large card took 90 s, held back 7,126 and
   landed nothing. With a box 1,000 wide near the same place, it took 3 s.

       {"width": 3840, "height": 2160, "mix": {"flakes": 9000}, "wind": {"breeze": 0, "gusts": 0},
        "greeting": {"text": "Happy holidays", "x": 0, "y": 2000, "width": 3840, "height": 100}}

4. **Should cards work when they're pasted into a web page, as in a slideshow?** Nothing promises
   it, and as separate image files they're fine. But paste a `night` card's SVG and then a `dawn`
   card's into one page, and Chromium gives both the night sky. Hide the first with `display: none`,
   and the second has no sky at all, so its pale greeting can't be read on a white page.
