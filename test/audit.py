#!/usr/bin/env python3
"""Reads the SVGs that the built program writes, as a viewer would, and checks the rules on them."""
import json
import math
import os
import random
import re
import subprocess
import sys
import unicodedata
import xml.etree.ElementTree as ET
from collections import Counter, defaultdict, namedtuple
from fractions import Fraction
from pathlib import Path

SVG = "{http://www.w3.org/2000/svg}"

# Lengths are in the SVG's units, which are tenths of a pixel. Pieces rest in narrow columns, and each
# adds twice its half thickness to a pile.
COLUMN = 70
HALF_THICKNESS = {"samara": 12, "beech": 18, "maple": 18, "oak": 18, "puff": 13, "crystal": 13}

# From NOTES.md: the steepest drop between columns, the deepest pile on a branch, and the largest step
# between two floors of one surface.
STEEPEST, DEEPEST_ON_BRANCH, LARGEST_STEP = 66, 116, 60

# A piece keeps still from `start` until `end`. It lies on the y of its `underside`. It may be in
# front of the stacks, and in none of them, if it has left a pile and now lies on the ground for good.
Rest = namedtuple("Rest", "start end column underside upper_side may_be_in_front")


def finish(card, *options):
    done = subprocess.run([os.environ["PROGRAM"], "-", *options], input=json.dumps(card),
                          capture_output=True, text=True)
    assert done.returncode == 0, done.stderr
    return done


def run(card, *options):
    return finish(card, *options).stdout


def numbers(text):
    return [float(number) for number in re.findall(r"-?[\d.]+", text)]


def pairs(text):
    flat = numbers(text)
    return list(zip(flat[::2], flat[1::2]))


def edges(corners):
    return list(zip(corners, corners[1:] + corners[:1]))


def reach(sprite):
    """How far a drawing extends from its origin. A curve stays among its control points."""
    def extent(shape):
        assert "transform" not in shape.attrib
        if shape.tag == SVG + "circle":
            assert "cx" not in shape.attrib and "cy" not in shape.attrib
            return float(shape.get("r"))
        assert set(re.findall("[A-Za-z]", shape.get("d"))) <= set("MLQCZ")
        return max(math.hypot(*point) for point in pairs(shape.get("d")))
    return max(extent(shape) + float(shape.get("stroke-width", 0)) / 2 for shape in sprite)


def filled_shapes(sprite):
    """The outlines of what a drawing fills, with short straight lines for its curves."""
    def curve(controls, share):
        while len(controls) > 1:
            controls = [(ax + (bx - ax) * share, ay + (by - ay) * share)
                        for (ax, ay), (bx, by) in zip(controls, controls[1:])]
        return controls[0]

    def corners(shape):
        if shape.tag == SVG + "circle":
            return [moved((float(shape.get("r")), 0), [("rotate", [angle])]) for angle in range(0, 360, 15)]
        found = []
        for command, arguments in re.findall(r"([MLQC])([^A-Z]*)", shape.get("d")):
            controls = found[-1:] + pairs(arguments)
            found += pairs(arguments) if command in "ML" else [curve(controls, i / 4) for i in range(1, 5)]
        return found

    return [corners(shape) for shape in sprite if shape.get("fill") != "none"]


def moved(point, transforms):
    x, y = point
    for name, values in reversed(transforms):
        if name == "scale":
            x, y = x * values[0], y * values[-1]
        elif name == "rotate":
            cos, sin = math.cos(math.radians(values[0])), math.sin(math.radians(values[0]))
            x, y = x * cos - y * sin, x * sin + y * cos
        else:
            x, y = x + values[0], y + values[1]
    return x, y


def enters(a, b, box, margin):
    """Whether the segment from a to b goes inside the box, once that's grown by the margin."""
    first, last = 0, 1
    for start, end, (low, high) in zip(a, b, box):
        low, high = low - margin, high + margin
        if start == end:
            if not low < start < high:
                return False
        else:
            enter, leave = sorted((edge - start) / (end - start) for edge in (low, high))
            first, last = max(first, enter), min(last, leave)
    return first < last


def transform(element):
    """The name and the numbers of an element's one transform."""
    name, arguments = re.fullmatch(r"(\w+)\(([-\d. ]+)\)", element.get("transform")).groups()
    return name, numbers(arguments)


class Piece:
    """Nested groups, of which the outermost places the piece and the others turn or squash it."""

    def __init__(self, group, reaches):
        layer, self.last_pose = group, []
        while layer.tag == SVG + "g":
            assert set(layer.attrib) == {"transform"}
            name, still = transform(layer)
            self.last_pose.append((name, still))
            *motions, inner = layer
            poses = [still]
            for motion in motions:
                assert motion.tag == SVG + "animateTransform" and len(motions) == 1
                assert set(motion.attrib) == {"attributeName", "type", "values", "keyTimes", "dur", "repeatCount"}
                assert (motion.get("attributeName"), motion.get("type")) == ("transform", name)
                assert motion.get("dur") == group[0].get("dur")
                times = numbers(motion.get("keyTimes"))
                poses = [numbers(value) for value in motion.get("values").split(";")]
                assert times[0] == 0 and times[-1] == 1 and times == sorted(set(times))
                assert len(times) == len(poses)
                assert still == poses[-1], "the still picture isn't the film's last"

            # A rotation with more numbers would be about some other point.
            assert (name == "translate") == (layer is group)
            assert all(len(pose) == {"translate": 2, "rotate": 1, "scale": 2}[name] for pose in poses)
            if name == "scale":
                assert all(0 < factor <= 1 for pose in poses for factor in pose), "is stretched"
            layer = inner

        assert layer.tag == SVG + "use" and set(layer.attrib) == {"href", "fill", "transform"}
        name, (scale,) = transform(layer)
        assert name == "scale"
        self.last_pose.append((name, [scale]))
        self.sprite = layer.get("href")[1:]
        self.radius = reaches[self.sprite] * scale
        self.half_thickness = HALF_THICKNESS[self.sprite]
        self.length = round(numbers(group[0].get("dur"))[0] * 10)
        frames = [round(time * self.length) for time in numbers(group[0].get("keyTimes"))]
        points = pairs(group[0].get("values"))
        self.steps = list(zip(frames, frames[1:], points, points[1:]))
        self.released = next(start for start, _, a, b in self.steps if a != b)
        self.first_stop = next(start for start, _, a, b in self.steps if a == b and start > self.released)
        self.first_flight = [point for frame, point in zip(frames, points) if frame <= self.first_stop]

    def rest(self, start, end, at, width, ground):
        assert 0 <= at[0] <= width, "rests outside the card"
        column = int(min(at[0] // COLUMN, width // COLUMN - 1))
        underside, upper_side = at[1] + self.half_thickness, at[1] - self.half_thickness
        may_be_in_front = underside == ground and end == math.inf and start > self.first_stop
        assert may_be_in_front or math.hypot(at[0] - middle(column), self.half_thickness) < self.radius, \
            "doesn't touch"
        return Rest(start, end, column, underside, upper_side, may_be_in_front)


def middle(column):
    return column * COLUMN + COLUMN // 2


def audit(card, svg):
    """Checks the SVG that was made from a card, and returns how many times a piece was shed."""
    root = ET.fromstring(svg)
    named = {element.get("id"): element for element in root.iter()}
    reaches = {sprite.get("id"): reach(sprite) for sprite in next(root.iter(SVG + "defs"))}
    assert max(reaches.values()) <= 100, reaches
    fading, *groups = named["pieces"]
    pieces = [Piece(group, reaches) for group in groups]
    assert all(group[0].get("dur") == fading.get("dur") for group in groups), "out of step"
    x, y, width, height = (10 * card["greeting"][key] for key in ("x", "y", "width", "height"))
    greeting = (x, x + width), (y, y + height)
    picture = (0, 10 * card["width"]), (0, 10 * card["height"])
    ground = 10 * (card["height"] - card["ground"])

    check_timing(card, root, fading, pieces)
    check_backdrop(card, root, named)
    check_lettering(card, named["greeting"], greeting)

    shapes = {name: filled_shapes(named[name]) for name in reaches}
    rests_by_piece, exits, drawings = [[] for _ in pieces], [], []
    for piece, rests in zip(pieces, rests_by_piece):
        assert not enters(piece.steps[0][2], piece.steps[0][2], picture, piece.radius), "pops up"
        for start, end, a, b in piece.steps:
            assert not enters(a, b, greeting, piece.radius), f"covers the greeting at {start}"
            assert max(a[1], b[1]) <= ground, f"sinks at {start}"
            if a == b and start > piece.released:
                until = math.inf if end == piece.length else end
                if enters(a, a, picture, piece.radius):
                    rests.append(piece.rest(start, until, a, picture[0][1], ground))
                    if until == math.inf:
                        drawn = [[moved(point, piece.last_pose) for point in shape] for shape in shapes[piece.sprite]]
                        drawings.append((rests[-1], drawn))
                else:
                    assert until == math.inf, "comes back"
                    exits.append(start)

    rests = [rest for rests in rests_by_piece for rest in rests]
    floors = [floors_at(card, middle(column)) for column in range(card["width"] * 10 // COLUMN)]
    check_support(floors, rests)
    check_layers(rests_by_piece)
    check_touching(card, drawings)
    check_catching(card, floors, pieces)
    check_steepness(floors, rests)
    check_counts(card, pieces, rests, exits)
    return sum(rest.end != math.inf for rest in rests)


def check_timing(card, root, fading, pieces):
    """Everything repeats together and on time, and is down before it fades in the last second."""
    last_down = max((end for piece in pieces for _, end, a, b in piece.steps if a != b), default=0)
    length = 10 * card["loop"] if "loop" in card else last_down + 40
    for motion in fading, *root.iter(SVG + "animateTransform"):
        assert (motion.get("dur"), motion.get("repeatCount")) == (f"{length / 10:g}s", "indefinite"), "is mistimed"
    assert last_down <= length - 10, "fades in the air"
    assert fading.get("values") == "1;1;0", "fades wrongly"
    assert [round(time * length, 1) for time in numbers(fading.get("keyTimes"))] == [0, length - 10, length], \
        "fades wrongly"


def outlines(card, field):
    return [[(round(10 * x), round(10 * y)) for x, y in outline] for outline in card[field]]


def check_backdrop(card, root, named):
    """The other checks take the card's word for where things are, so the SVG has to agree."""
    width, height, depth = (10 * card[key] for key in ("width", "height", "ground"))
    window = root.find(SVG + "svg")
    assert numbers(root.get("viewBox")) == [0, 0, width, height]
    assert window.attrib == {"width": str(width), "height": str(height)}
    layers = [layer.get("id") for layer in window if layer.tag != SVG + "defs"]
    assert layers == [None, "branches", "ledges", "ground", "pieces", "greeting"]
    in_pieces = {element for group in named["pieces"] for element in group.iter()}
    for element in set(root.iter()) - in_pieces:
        assert element.get("transform") == ("scale(10)" if element is named["greeting"] else None), "is shifted"
    assert [float(named["ground"].get(key, 0)) for key in ("x", "y", "width", "height")] \
        == [0, height - depth, width, depth]
    for field in "branches", "ledges":
        assert [pairs(shape.get("points")) for shape in named[field]] == outlines(card, field), "scenery differs"
        assert all(shape.get("fill-rule") == "evenodd" for shape in named[field])


def check_directions(lines):
    """Each line reads as its first letter does, by Python's own Unicode tables."""
    for line in lines:
        first = next((unicodedata.bidirectional(c) for c in line.text or "" if c.isalpha()), "L")
        assert line.get("direction") == ("rtl" if first in ("R", "AL") else "ltr"), f"reads wrongly: {line.text}"


def check_lettering(card, group, box):
    """Letters are taken to reach 0.9 of their size above the baseline, and 0.3 below."""
    (left, right), (top, bottom) = box
    assert [line.text or "" for line in group] == card["greeting"]["text"].split("\n")
    assert group.get("text-anchor") == "middle"
    check_directions(group)
    clear_from, widest = top, 0
    for line in group:
        assert set(line.attrib) == {"x", "y", "font-size", "textLength", "lengthAdjust", "direction"}
        x, y, size, length = (10 * float(line.get(key)) for key in ("x", "y", "font-size", "textLength"))
        assert x == (left + right) / 2 and length <= right - left, "lettering is out of place"
        assert clear_from <= y - 0.9 * size and y + 0.3 * size <= bottom, "lettering is out of place"
        spare = 0.5 * size * len(re.findall("[^A-Za-z0-9 .,'!]", line.text or ""))  # README.md allows this.
        clear_from, widest = y + 0.3 * size, max(widest, length + spare)
    assert widest > 0.8 * (right - left) or len(group) * size > 0.7 * (bottom - top), "lettering is small"


def is_inside(outline, x, y):
    """Casts a ray to the left, where the program looks up and down."""
    return sum((ay <= y) != (by <= y) and ax + (y - ay) * (bx - ax) / (by - ay) < x
               for (ax, ay), (bx, by) in edges(outline)) % 2 == 1


def floors_at(card, x):
    """Maps each y that a piece may lie on to what's there: the ground, or an edge that isn't steep,
    with its own shape just below it and nothing just above, but for a branch behind a ledge. Heights
    are rounded to whole units, so a sliver or a gap that's thinner than one may not count."""
    ground = 10 * (card["height"] - card["ground"])
    shapes = [(field, outline) for field in ("ledges", "branches") for outline in outlines(card, field)]
    x += Fraction(1, 10**12)  # That misses every corner.
    half = Fraction(1, 2) - Fraction(1, 10**6)
    found = {ground: "ground"}
    for field, outline in shapes:
        hiding = [other for kind, other in shapes if kind in ("ledges", field)]
        for (ax, ay), (bx, by) in edges(outline):
            if min(ax, bx) < x < max(ax, bx) and 5 * abs(by - ay) <= 4 * abs(bx - ax):
                y = ay + (x - ax) * (by - ay) / (bx - ax)
                floor = math.floor(y + 1 - half)
                over, under = ([other for other in hiding if is_inside(other, x, level)]
                               for level in (floor - 1 + half, floor + half))

                # If two shapes start at the same height, the first one counts.
                if 0 < floor < ground and not over and under[:1] == [outline]:
                    found[floor] = field
    return found


def check_support(floors, rests):
    """Each piece lies exactly on a floor, or on a piece that's there for the whole of its rest."""
    by_upper_side = defaultdict(list)
    for rest in rests:
        by_upper_side[rest.column, rest.upper_side].append(rest)
    for rest in rests:
        assert (rest.underside in floors[rest.column]
                or any(under.start <= rest.start and rest.end <= under.end
                       for under in by_upper_side[rest.column, rest.underside])), f"floats: {rest}"


def check_layers(rests_by_piece):
    """A piece that finds its place on the ground taken is drawn over the pile that's there. A piece has
    one layer for the whole film, so that leaves out any of the pile that end up in front themselves."""
    taken = {(rest.column, rest.underside) for rests in rests_by_piece for rest in rests if not rest.may_be_in_front}
    drawn_over = defaultdict(list)
    for rests in filter(None, reversed(rests_by_piece)):
        last = rests[-1]
        if not last.may_be_in_front:
            for rest in rests:
                drawn_over[rest.column].append(rest)
        elif (last.column, last.underside) in taken:
            assert not any(over.start < last.start < over.end
                           for column in range(last.column - 1, last.column + 2)
                           for over in drawn_over[column]), f"is drawn behind the pile: {last}"


def touch(first, second):
    """Whether two outlines have any point in common."""
    def side(a, b, point):
        return (b[0] - a[0]) * (point[1] - a[1]) > (b[1] - a[1]) * (point[0] - a[0])

    return (any(is_inside(second, *point) for point in first) or is_inside(first, *second[0])
            or any(side(a, b, c) != side(a, b, d) and side(c, d, a) != side(c, d, b)
                   for a, b in edges(first) for c, d in edges(second)))


def check_touching(card, drawings):
    """In the last picture, what's drawn of each piece touches the scenery or the piece below it."""
    width, height, ground = 10 * card["width"], 10 * card["height"], 10 * (card["height"] - card["ground"])
    scenery = [[(0, ground), (width, ground), (width, height + 1), (0, height + 1)],
               *outlines(card, "ledges"), *outlines(card, "branches")]
    by_upper_side = defaultdict(list)
    for rest, drawn in drawings:
        by_upper_side[rest.column, rest.upper_side] += drawn
    for rest, drawn in drawings:
        assert any(touch(shape, under) for under in by_upper_side[rest.column, rest.underside] + scenery
                   for shape in drawn), f"is drawn in mid-air: {rest}"


def check_catching(card, floors, pieces):
    """A new piece that comes down on a ledge's top stops there. It may just miss the top's ends."""
    tops = [sorted(edge) for outline in outlines(card, "ledges") for edge in edges(outline)]
    for (left, left_y), (right, right_y) in tops:
        if left == right:
            continue

        def height(x):
            return left_y + (x - left) * (right_y - left_y) / (right - left)

        lined = {column for column, found in enumerate(floors) for floor, field in found.items()
                 if field == "ledges" and abs(floor - height(middle(column))) <= 1}
        inner = {column for column in lined if {column - 1, column + 1} <= lined}
        for piece in pieces if inner else []:
            for (ax, ay), (bx, by) in zip(piece.first_flight, piece.first_flight[1:]):
                over, under = height(ax) - ay, by - height(bx)
                if over >= 0 and under > 0:
                    x = ax + (bx - ax) * over / (over + under)
                    if left <= x <= right and x // COLUMN in inner:
                        assert piece.first_flight[-1][1] <= height(x) + LARGEST_STEP, \
                            f"falls through a ledge at x = {x:.0f}"


def stacks_of(floors, rests):
    """For each column, maps each floor to the highest and the lowest y that its stack's top can be.
    They differ only if one stack has grown up past another, and the SVG can't say whose a piece is."""
    staying = defaultdict(list)
    seats = Counter((column, floor) for column, found in enumerate(floors) for floor in found)

    def add(rest):
        staying[rest.column, rest.underside].append(rest.upper_side)
        seats[rest.column, rest.upper_side] += 1

    def is_lain_on(rest):
        return len(staying[rest.column, rest.upper_side]) > seats[rest.column, rest.upper_side]

    for rest in rests:
        if not rest.may_be_in_front:
            add(rest)

    # Of the others, one may be the bottom of the ground's stack, if nothing else is.
    for rest in sorted(rests, key=lambda rest: (not is_lain_on(rest), rest.upper_side)):
        if rest.may_be_in_front and not staying[rest.column, rest.underside]:
            add(rest)
    assert all(len(ys) <= seats[place] for place, ys in staying.items()), "two pieces share a seat"

    def tops(column, floor):
        found, level = [], {floor}
        while level:
            found += [y for y in level if len(staying[column, y]) < seats[column, y]]
            level = {above for y in level for above in staying[column, y]}
        return min(found), max(found)

    return [{floor: tops(column, floor) for floor in found} for column, found in enumerate(floors)]


def steep_stacks(floors, rests):
    def foot(floor, others):
        """At a surface's end or a branch's front, there's only its floor, or a pile that has risen past it."""
        return min([floor] + [high for low, (high, _) in others.items() if low > floor])

    stacks = stacks_of(floors, rests)
    for column, found in enumerate(stacks):
        for floor, (_, top) in found.items():
            if floors[column][floor] == "branches" and foot(floor, found) - top > DEEPEST_ON_BRANCH:
                yield column, floor, top
            for beside in stacks[max(column - 1, 0):column] + stacks[column + 1:column + 2]:
                joined = [high for low, (high, _) in beside.items() if abs(low - floor) <= LARGEST_STEP]
                if max(joined or [foot(floor, beside)]) - top > STEEPEST:
                    yield column, floor, top


def check_steepness(floors, rests):
    """No pile is too steep at the end, and none stands like that for two seconds before then."""
    def steep_in(frame):
        return set(steep_stacks(floors, [rest for rest in rests if rest.start <= frame < rest.end]))

    last = max((rest.start if rest.end == math.inf else rest.end for rest in rests), default=0)
    assert not steep_in(last), f"too steep: {steep_in(last)}"
    samples = [steep_in(frame) for frame in range(0, last, 5)]
    for i in range(len(samples) - 4):
        lasting = set.intersection(*samples[i:i + 5])
        assert not lasting, f"stays too steep from frame {5 * i}: {lasting}"


def check_counts(card, pieces, rests, exits):
    _, *rows, summary = run(card, "--counts").splitlines()
    assert "loop" not in card or [numbers(row)[0] for row in rows] == list(range(card["loop"] + 1))
    moving = Counter(frame for piece in pieces for start, end, a, b in piece.steps if a != b
                     for frame in range(start, end))
    for row in rows:
        frame = 10 * numbers(row)[0]
        released = sum(piece.released <= frame for piece in pieces)
        falling = moving[frame]
        resting = sum(rest.start <= frame < rest.end for rest in rests)
        gone = sum(start <= frame for start in exits)
        assert numbers(row)[1:] == [released, falling, resting, gone], f"miscounted: {row}"
        assert released == falling + resting + gone
    released, held_back, _ = numbers(summary)
    assert released == len(pieces) and released + held_back == sum(card["mix"].values())


def random_card(rng):
    """A small, crowded card, with a ledge on top of the greeting and jagged scenery around it."""
    width, height = rng.randint(150, 320), rng.randint(150, 260)
    left, top = rng.randint(0, width - 60), rng.randint(40, height - 60)
    right, bottom = left + 60, top + 30

    def jagged():
        x0, y0, x1, y1 = rng.choice([(-20, 0, left, height), (right, 0, width + 20, height),
                                     (0, -20, width, top), (0, bottom, width, height)])
        return [[rng.randint(x0, x1), rng.randint(y0, y1)] for _ in range(rng.randint(3, 6))]

    eave = rng.randint(0, 20)
    return {
        "width": width, "height": height, "ground": rng.randint(0, 30),
        "greeting": {"text": "<Joy> & \"peace\"", "x": left, "y": top, "width": 60, "height": 30},
        "ledges": [[[left - eave, top - 9], [right + eave, top - 9], [right, top], [left, top]], jagged()],
        "branches": [jagged(), jagged()],
        "mix": {"seeds": rng.randint(0, 60), "leaves": rng.randint(0, 200), "flakes": rng.randint(0, 500)},
        "wind": {"breeze": rng.randint(-40, 40), "gusts": rng.choice([0, 30, 80, 400])},
        "seconds": rng.choice([1, 8, 20]), "seed": rng.getrandbits(40),
    }


def roofed_card(rng):
    """A zigzag roof of any pitch that can hold a piece, in any wind."""
    ridge = [[x, 120 + i % 2 * rng.uniform(-40, 40)] for i, x in enumerate(range(20, 321, 50))]
    return {
        "width": 340, "height": 260, "ground": 10,
        "greeting": {"text": "Joy", "x": 0, "y": 240, "width": 20, "height": 10},
        "ledges": [ridge + [[x, y + 3] for x, y in reversed(ridge)]],
        "branches": [],
        "mix": {"seeds": 50, "leaves": 50, "flakes": 50},
        "wind": {"breeze": rng.choice([-300, -60, 0, 60, 300]), "gusts": rng.choice([0, 70, 1000])},
        "seed": rng.getrandbits(40),
    }


def tall_card(rng):
    """A low, wide greeting, so that many releases are struck out long after they were due."""
    return {
        "width": 210, "height": 900, "ground": 10, "seconds": 60,
        "greeting": {"text": "Joy", "x": 0, "y": 800, "width": 130, "height": 30},
        "ledges": [[[0, 60], [100, 60], [100, 70], [0, 70]]],
        "branches": [],
        "mix": {"leaves": 80, "flakes": 80},
        "wind": {"breeze": 0, "gusts": 20},
        "seed": rng.getrandbits(40),
    }


def low_card(rng):
    """A greeting on the ground under a shelf, and scenery beside it that a drift will bury."""
    width, height, depth = rng.randint(120, 260), rng.randint(90, 200), rng.choice([0, 5, 24])
    ground, left = height - depth, rng.choice([0, 2, 30])

    def slab():
        start, end = sorted(rng.sample(range(left + 30, width + 20), 2))
        first, last = (ground - rng.choice([0.1, 1, 3, 6, 10, 20]) for _ in range(2))
        return [[start, first], [end, last], [end, last + 2], [start, first + 2]]

    shelf = [[left - 8, ground - 36], [left + 38, ground - 36], [left + 30, ground - 30], [left, ground - 30]]
    return {
        "width": width, "height": height, "ground": depth,
        "greeting": {"text": "Joy", "x": left, "y": ground - 30, "width": 30, "height": 30},
        "ledges": [shelf, slab()],
        "branches": [slab(), slab()],
        "mix": {"seeds": rng.randint(0, 60), "leaves": rng.randint(0, 150), "flakes": rng.randint(0, 700)},
        "wind": {"breeze": rng.choice([-300, -40, 0, 40]), "gusts": rng.choice([0, 70, 400, 1000])},
        "seconds": rng.choice([1, 8, 20]), "seed": rng.getrandbits(40),
    }


def doubtful_ledge(rng):
    """A slab that may be too narrow, steep or thin, or too near the card's edge, the ground or the box."""
    width, thickness = rng.choice([2, 5, 7, 12]), rng.choice([0, 1, 2.8, 2.9, 6])
    rise = width * rng.choice([0, 0, 0, 0.8, -0.8, 0.9, -2])
    x, y = rng.choice([(rng.randint(-12, 2), 50), (rng.randint(110, 122), 50), (rng.randint(0, 25), 70),
                       (20, rng.choice([-1, 0, 1.1, 1.2, 3])), (20, rng.choice([109, 110, 111])),
                       (rng.randint(42, 66), 40 - thickness - max(rise, 0)), (rng.randint(42, 66), 60 - min(rise, 0))])
    return [[x, y], [x + width, y + rise], [x + width, y + rise + thickness], [x, y + thickness]]


def check_bare_ledges():
    """A ledge gets a warning just if nothing rests on it when it's alone in a heavy fall. Neither the mix
    nor other scenery changes that, and a branch never gets one."""
    card = {"width": 120, "height": 120, "ground": 10, "branches": [], "mix": {"seeds": 200, "flakes": 300},
            "greeting": {"text": "Joy", "x": 45, "y": 40, "width": 30, "height": 20}}

    def catches(ledge):
        alone = {**card, "ledges": [ledge]}
        floors = [floors_at(alone, middle(column)) for column in range(1200 // COLUMN)]
        _, *groups = ET.fromstring(run(alone)).find(".//*[@id='pieces']")
        pieces = (Piece(group, defaultdict(int)) for group in groups)
        return any(floors[min(int(a[0] // COLUMN), len(floors) - 1)].get(a[1] + piece.half_thickness) == "ledges"
                   for piece in pieces for _, _, a, b in piece.steps if a == b and 0 <= a[0] <= 1200 and a[1] >= 0)

    ledges = [doubtful_ledge(random.Random(seed)) for seed in range(100)]
    bare = [index for index, ledge in enumerate(ledges) if not catches(ledge)]
    assert 20 < len(bare) < 80
    cover = [[-20, -20], [40, -20], [40, 130], [-20, 130]]
    for options in [], ["--counts"]:
        warnings = finish({**card, "mix": {}, "ledges": [*ledges, cover], "branches": ledges}, *options).stderr
        named = [int(index) for index in re.findall(r"ledges\[(\d+)\]", warnings)]
        assert named == [*bare, len(ledges)], f"wrong about {len(set(named) ^ {*bare, len(ledges)})} bare ledges"
        assert len(warnings.splitlines()) == len(named)


def shelf_card(depth):
    top = 240 - depth
    return {
        "width": 400, "height": 300, "ground": depth, "theme": "night", "mix": {"flakes": 2000},
        "greeting": {"text": "Noel", "x": 140, "y": top, "width": 120, "height": 60},
        "ledges": [[[120, top - 10], [280, top - 10], [280, top], [120, top]]], "branches": [],
    }


FALLEN_BRANCH = {
    "width": 800, "height": 560, "ground": 24, "theme": "night", "mix": {"flakes": 3000},
    "greeting": {"text": "Happy holidays", "x": 250, "y": 150, "width": 300, "height": 100},
    "ledges": [], "branches": [[[0, 530], [800, 530], [800, 538], [0, 538]]],
}

WIDE_GREETING = {
    "width": 800, "height": 560, "ground": 24, "theme": "night", "mix": {"flakes": 1500},
    "greeting": {"text": "Happy holidays\nfrom all of us", "x": 150, "y": 180, "width": 500, "height": 140},
    "ledges": [[[300, 460], [500, 460], [500, 472], [300, 472]]], "branches": [],
}


def parted(card, around):
    return {**card, "wind": {**card.get("wind", {}), "around": around}}


def expect_fault(complaint, card, svg):
    try:
        audit(card, svg)
    except AssertionError as fault:
        assert complaint in str(fault), f"expected {complaint!r}, but got {fault!r}"
    else:
        raise AssertionError(f"the audit missed a fault: {complaint}")


def check_the_audit():
    """Spoils a good SVG in one way at a time, to show that the audit would notice."""
    card = {
        "width": 210, "height": 200, "ground": 20, "seconds": 4, "loop": 15, "branches": [],
        "greeting": {"text": "Hi", "x": 160, "y": 20, "width": 40, "height": 20},
        "ledges": [[[0, 100], [70, 100], [70, 110], [0, 110]], [[28, 110], [38, 110], [38, 180], [28, 180]]],
        "mix": {"leaves": 4, "flakes": 30},
    }
    svg = run(card)
    audit(card, svg)
    for complaint, pattern, replacement in [
        ("still picture", r"translate\(.*?\)", "translate(1800 300)"),
        ("still picture", r"rotate\((.*?)\)", r"rotate(\1 900 900)"),
        ("is stretched", r'(type="scale" values=")1', r"\g<1>3"),
        ("is shifted", r"id='pieces'", "id='pieces' transform='translate(90 0)'"),
        ("is shifted", r'scale\(10\)', "translate(90 0) scale(10)"),
        ("is mistimed", r'repeatCount="indefinite"', 'repeatCount="1"'),
        ("fades wrongly", r'keyTimes=".*?"', 'keyTimes="0;.5;1"'),
        ("scenery differs", r"700,1000", "700,990"),
        ("lettering is out of place", r'<text x="[\d.]+"', '<text x="150"'),
        ("lettering is out of place", r'(<text x="[\d.]+") y="[\d.]+"', r'\1 y="39"'),
        ("reads wrongly", r'direction="ltr"', 'direction="rtl"'),
        ("lettering is small", r'font-size=".*?" textLength=".*?"', 'font-size=".9" textLength=".9"'),
    ]:
        expect_fault(complaint, card, re.sub(pattern, replacement, svg, count=1))

    def with_flakes(*places):
        """The same card, with only these flakes, which come to rest in the first second."""
        length = re.search(r'dur=".*?"', svg)[0]
        flakes = "".join(
            f"<g transform='translate({x} {y})'><animateTransform attributeName='transform' type='translate' "
            f"values='{x} -50;{x} {y};{x} {y}' keyTimes='0;.05;1' {length} repeatCount='indefinite'/>"
            f"<use href='#puff' fill='#fff' transform='scale(0.5)'/></g>" for x, y in places)
        return re.sub(r"(<animate .*?/>).*(</g>\s*<g id=.greeting)", rf"\1{flakes}\2", svg, flags=re.S)

    # The first of these is well supported, and only differs from what --counts says.
    expect_fault("miscounted", card, with_flakes((105, 987), (110, 961), (1000, 1787)))
    expect_fault("is mistimed", {**card, "loop": 60}, svg)
    late = re.sub(r'dur=".*?"', 'dur="10s"', with_flakes((105, 987))).replace("0;.05;1", "0;.91;1")
    expect_fault("fades in the air", {**card, "loop": 10}, late)
    expect_fault("floats", card, with_flakes((105, 1113)))  # hanging under the ledge
    expect_fault("floats", card, with_flakes((105, 1087)))  # lying on its underside
    expect_fault("floats", card, with_flakes((315, 1087)))  # on the post's top, which the ledge covers
    expect_fault("floats", card, with_flakes((390, 1400)))  # on the post's side
    expect_fault("floats", card, with_flakes((720, 987)))  # past the ledge's end
    expect_fault("floats", card, with_flakes((105, 987), (105, 960)))  # a hair above another
    specks = with_flakes((105, 987)).replace('r="99"', 'r="99" fill="none"').replace('r="74"', 'r="9"')
    expect_fault("drawn in mid-air", card, specks)
    expect_fault("sinks", card, with_flakes((1000, 1801)))
    expect_fault("sinks", card, with_flakes((1000, 2100)))  # out by the bottom
    expect_fault("falls through", card, with_flakes((175, 1787)))
    expect_fault("share a seat", card, with_flakes((105, 987), (110, 987)))
    expect_fault("share a seat", card, with_flakes((1000, 1787), (1005, 1787)))  # though neither was shed
    expect_fault("too steep", card, with_flakes((1000, 1787), (1000, 1761), (1000, 1735)))
    expect_fault("too steep", card, with_flakes((600, 987), (670, 987), (670, 961), (670, 935)))  # at the end


def check_every_character():
    """Each of Unicode's characters starts a line, ahead of a letter that reads the other way if it's one."""
    characters = [c for c in map(chr, range(sys.maxunicode + 1)) if c.isprintable()]
    text = "\n".join(c + ("a" if unicodedata.bidirectional(c) in ("R", "AL") else "א") for c in characters)
    svg = run({"greeting": {"text": text, "x": 0, "y": 0, "width": 800, "height": 500}, "mix": {}})
    lines = list(ET.fromstring(svg).iter(SVG + "text"))
    assert len(lines) == len(characters)
    check_directions(lines)


check_the_audit()
check_every_character()
check_bare_ledges()
examples = sorted((Path(__file__).parent.parent / "cards").glob("*.json"))
assert examples
for example in examples:
    card = json.loads(example.read_text())
    assert audit(card, run(card)) > 0, f"nothing in {example.name} is shed"
    assert " 0 held back" in run(card, "--counts"), f"{example.name} holds pieces back"
    assert not finish(card).stderr, f"{example.name} gets a warning"

for card in FALLEN_BRANCH, shelf_card(24), shelf_card(0):
    audit(card, run(card))

# The last four once had a piece that stopped in mid-air.
for seed in [*range(25), 315, 509, 596, 897]:
    print("random card", seed)
    card = random_card(random.Random(seed))
    audit(card, run(card))

for make_card, count in (roofed_card, 12), (tall_card, 6), (low_card, 12):
    for seed in range(count):
        print(make_card.__name__, seed)
        card = make_card(random.Random(seed))
        audit(card, run(card))

for card in parted(WIDE_GREETING, 150), parted(shelf_card(24), 1000):
    audit(card, run(card))

for make_card, count in (random_card, 8), (roofed_card, 4), (tall_card, 4), (low_card, 4):
    for seed in range(count):
        print(make_card.__name__, seed, "in parting air")
        card = parted(make_card(random.Random(seed)), [1000, 150, 40, 1][seed % 4])
        audit(card, run(card))

card = {**parted(WIDE_GREETING, 150), "loop": 45}
audit(card, run(card))

# Most of these loops are too short for the fall.
for make_card in random_card, roofed_card, tall_card, low_card:
    for seed, loop in enumerate([2, 5, 9, 21, 7200]):
        print(make_card.__name__, seed, "in a loop of", loop)
        card = {**parted(make_card(random.Random(seed)), seed % 2 * 150), "loop": loop}
        audit(card, run(card))
