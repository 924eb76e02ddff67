#!/usr/bin/env python3
"""Has real viewers draw the built program's SVGs: Chromium, and librsvg, which can't animate.
Each check draws two things that ought to look alike, so there are no stored pictures."""
import ctypes
import ctypes.util
import html
import json
import os
import random
import re
import shutil
import subprocess
import sys
import unicodedata
from pathlib import Path

from program import run

if not (shutil.which("chromium") and ctypes.util.find_library("rsvg-2")
        and "Liberation Serif" in subprocess.getoutput("fc-list")):
    Path(os.environ["SKIP_FILE"]).write_text("it needs Chromium, librsvg and the font Liberation Serif")
    sys.exit()

rsvg, cairo, gobject = (ctypes.CDLL(ctypes.util.find_library(name)) for name in ("rsvg-2", "cairo", "gobject-2.0"))


def lettered(text, width=300, height=100):
    """A card with nothing but its greeting, which has 50 pixels all round it."""
    return {"width": width + 100, "height": height + 100, "theme": "night", "mix": {},
            "greeting": {"text": text, "x": 50, "y": 50, "width": width, "height": height}}


def size_of(svg):
    return tuple(map(int, re.search(r'width="(\d+)" height="(\d+)"', svg).groups()))


def in_librsvg(svg):
    """Returns the picture's pixels."""
    def new(function, *arguments):
        function.restype = ctypes.c_void_p
        pointer = function(*arguments)
        assert pointer, f"{function.__name__} failed"
        return ctypes.c_void_p(pointer)

    (width, height), source = size_of(svg), svg.encode()
    pixels = ctypes.create_string_buffer(4 * width * height)
    surface = new(cairo.cairo_image_surface_create_for_data, pixels, 0, width, height, 4 * width)
    context = new(cairo.cairo_create, surface)
    handle = new(rsvg.rsvg_handle_new_from_data, source, ctypes.c_size_t(len(source)), None)
    assert rsvg.rsvg_handle_render_document(handle, context, (ctypes.c_double * 4)(0, 0, width, height), None)
    gobject.g_object_unref(handle)
    cairo.cairo_destroy(context)
    cairo.cairo_surface_destroy(surface)
    return pixels.raw


def chromium(body, *options):
    """It's told to repaint whole tiles, or else the edges of a shape can differ from run to run."""
    Path("page.html").write_text(f'<!doctype html><meta charset="utf-8"><body style="margin: 0">{body}')
    return subprocess.run(["chromium", "--headless", "--no-sandbox", "--disable-gpu", "--hide-scrollbars",
                           "--disable-partial-raster", "--user-data-dir=profile", *options,
                           Path("page.html").resolve().as_uri()],
                          capture_output=True, text=True, check=True, timeout=120).stdout


def in_chromium(pages, size):
    """Returns one picture of all the pages, each in a frame of this size, three seconds into its films."""
    width, height = size
    pause = "<script>for (const s of document.querySelectorAll('svg')) s.pauseAnimations(), s.setCurrentTime(3)</script>"
    frames = "".join(
        f'<iframe width="{width}" height="{height}" style="border: 0; float: left" '
        f'srcdoc="{html.escape(f"<body style=margin:0;overflow:hidden>{page}{pause}")}"></iframe>' for page in pages)
    Path("page.png").unlink(missing_ok=True)
    chromium(frames, "--screenshot=page.png", f"--window-size={4 * width},{(len(pages) // 4 + 1) * height + 200}")
    return Path("page.png").read_bytes()


def lines_in_chromium(svgs, page_direction):
    """Returns each line's characters from left to right, less any marks of direction, and the x of its middle."""
    measure = """<script>
      document.body.textContent = JSON.stringify([...document.querySelectorAll('text')].map(line => {
        const drawn = line.textContent.split('').map((c, i) => [c.charCodeAt(0), line.getExtentOfChar(i)])
          .filter(([code]) => code < 0x2066 || code > 0x2069).sort((a, b) => a[1].x - b[1].x)
        const first = drawn[0][1], last = drawn.at(-1)[1]
        return [drawn.map(([code]) => code), Math.round((first.x + last.x + last.width) / 2)]
      }))</script>"""
    page = chromium(f'<div dir="{page_direction}">{"".join(svgs)}</div>{measure}', "--dump-dom")
    return json.loads(re.search(r"\[.*\]", page)[0])


def check_direction():
    """A line looks as it does between Unicode's own marks for its direction, whichever way the page reads."""
    ltr, rtl, end = "\u2066", "\u2067", "\u2069"
    words = {"Anna": ltr, "Ёлка": ltr, "שלום": rtl, "ומשפחה": rtl, "عيد": rtl, "مبارك": rtl,
             "2027": None, "٢٠٢٧": None, "(1)": None, "«": None, "!": None, "؟": None, "🎄": None}
    rng = random.Random(1)
    drawn, marked = [], []
    for _ in range(24):
        lines = [rng.sample(list(words), rng.randint(2, 4)) for _ in range(3)]
        svg = run(lettered("\n".join(" ".join(line) for line in lines)))
        marks = iter(next((words[word] for word in line if words[word]), ltr) for line in lines)
        plain = re.sub(r' direction="\w+"', "", svg)
        drawn.append(svg)
        marked.append(re.sub(r">([^<]*)</text>", lambda found: f">{next(marks)}{found[1]}{end}</text>", plain))
        assert in_librsvg(svg) == in_librsvg(marked[-1]), f"out of order in librsvg: {lines}"

    wanted = [[order, 200] for order, _ in lines_in_chromium(marked, "ltr")]
    assert len(wanted) == 3 * len(drawn)
    for page_direction in "ltr", "rtl":
        assert lines_in_chromium(drawn, page_direction) == wanted, "out of order or off center in Chromium"


def outside_the_box(card, tip=0):
    """Returns the card with its box painted over, and the same without its greeting. The paint goes
    past the box by `tip` times the font's size."""
    svg, box = run(card), card["greeting"]
    margin = tip * float(re.search(r'font-size="(.*?)"', svg)[1])
    paint = (f'<rect x="{box["x"] - margin}" y="{box["y"] - margin}" '
             f'width="{box["width"] + 2 * margin}" height="{box["height"] + 2 * margin}"/>')
    painted = svg.replace("</text></g>", f"</text>{paint}</g>")
    return painted, re.sub(r"<text .*?</text>", "", painted)


def check_capitals():
    cards = [lettered("С НОВЫМ ГОДОМ", 700, 140),
             *map(lettered, ["С НОВЫМ ГОДОМ", "ΚΑΛΑ ΧΡΙΣΤΟΥΓΕΝΝΑ", "ØÆŒ ÉÈ…", "Happy holidays"])]
    drawn, blank = zip(*map(outside_the_box, cards))
    for card, svg, empty in zip(cards, drawn, blank):
        assert in_librsvg(svg) == in_librsvg(empty), f"out of its box in librsvg: {card['greeting']}"
    assert in_chromium(drawn, (800, 240)) == in_chromium(blank, (800, 240)), "out of its box in Chromium"


def check_alphabets():
    """A line that's all one character fits, but for its tips, so any mixture of them does too."""
    blocks = [(0x21, 0x17F), (0x386, 0x3CE), (0x400, 0x45F), (0x5D0, 0x5EA), (0x621, 0x64A), (0x2010, 0x2027)]
    characters = [chr(code) for first, last in blocks for code in range(first, last + 1) if chr(code).isprintable()]
    too_wide = []
    for character in *characters, *"€™★♥❄☃🎄✨", "❤\uFE0F", "1\uFE0F\u20E3", "E\u0301":
        svg, empty = outside_the_box(lettered(16 * character), tip=0.2)
        if in_librsvg(svg) != in_librsvg(empty):
            too_wide.append(character)
    assert not too_wide, f"{len(too_wide)} run out of the box in librsvg: {''.join(too_wide)}"


def check_unseen_characters():
    """No kind of space, separator or invisible mark makes a viewer take a line out of the box."""
    unseen = [c for c in map(chr, range(0x10000)) if unicodedata.category(c) in ("Zs", "Zl", "Zp", "Cf")]
    for character in unseen:
        svg, empty = outside_the_box(lettered(f"Happy{character}new{character}year"))
        assert in_librsvg(svg) == in_librsvg(empty), f"out of its box in librsvg: U+{ord(character):04X}"


def check_slideshow(cards):
    """With all the cards in one page, each looks as it does alone, whether the others are hidden or behind it."""
    svgs = [run(card) for card in cards]

    def page(shown, others):
        return "".join(f'<div style="position: absolute; {"z-index: 1" if index == shown else others}">{svg}</div>'
                       for index, svg in enumerate(svgs) if index == shown or others)

    def picture(others):
        return in_chromium([page(shown, others) for shown in range(len(svgs))], size_of(svgs[0]))

    alone = picture(None)
    for others in "z-index: 0", "display: none", "visibility: hidden":
        assert picture(others) == alone, f"looks different among cards with {others}"


def near_twins():
    """A card, and others that each differ from it in one field. The last two have nothing but seeds to differ in."""
    card = {**lettered("Joy", 100, 50), "seconds": 3, "mix": {"seeds": 5, "leaves": 10, "flakes": 20}}
    slab = [[[0, 110], [60, 110], [60, 120]]]
    changes = [{}, {"seed": 2}, {"theme": "dusk"}, {"theme": "dawn"}, {"seconds": 4}, {"loop": 30}, {"ground": 10},
               {"wind": {"breeze": -20}}, {"ledges": slab}, {"branches": slab},
               {"greeting": {**card["greeting"], "text": "Peace"}}, {"mix": {}}, {"mix": {}, "seed": 2}]
    return [{**card, **change} for change in changes]


NIGHT = {"theme": "night", "mix": {},
         "greeting": {"text": "С НОВЫМ ГОДОМ", "x": 50, "y": 150, "width": 700, "height": 140}}
DAWN = {"theme": "dawn", "mix": {"leaves": 100},
        "greeting": {"text": "Happy holidays", "x": 250, "y": 150, "width": 300, "height": 100}}

if __name__ == "__main__":
    check_direction()
    check_alphabets()
    check_capitals()
    check_unseen_characters()
    check_slideshow([NIGHT, DAWN])
    check_slideshow(near_twins())
