"""Checks the rules on a finished SVG. The geometry and the numbers here are the audit's own, and
mustn't be shared with the program, or one slip would change both."""
import math
import re
import unicodedata
import xml.etree.ElementTree as ET
from collections import Counter, defaultdict, namedtuple
from fractions import Fraction

from program import run
from svg_reader import SVG, Piece, filled_shapes, moved, numbers, pairs, reach

# Lengths are in the SVG's units, which are tenths of a pixel. Pieces rest in narrow columns.
COLUMN = 70

# From NOTES.md: the steepest drop between columns, the deepest pile on a branch, and the largest step
# between two floors of one surface.
STEEPEST, DEEPEST_ON_BRANCH, LARGEST_STEP = 66, 116, 60

# A piece keeps still from `start` until `end`. It lies on the y of its `underside`. It may be in
# front of the stacks, and in none of them, if it has left a pile and now lies on the ground for good.
Rest = namedtuple("Rest", "start end column underside upper_side may_be_in_front")


def middle(column):
    return column * COLUMN + COLUMN // 2


def rest_of(piece, start, end, at, width, ground):
    assert 0 <= at[0] <= width, "rests outside the card"
    column = int(min(at[0] // COLUMN, width // COLUMN - 1))
    underside, upper_side = at[1] + piece.half_thickness, at[1] - piece.half_thickness
    may_be_in_front = underside == ground and end == math.inf and start > piece.first_stop
    assert may_be_in_front or math.hypot(at[0] - middle(column), piece.half_thickness) < piece.radius, \
        "doesn't touch"
    return Rest(start, end, column, underside, upper_side, may_be_in_front)


def edges(corners):
    return list(zip(corners, corners[1:] + corners[:1]))


def enters(a, b, box, margin):
    """Whether the segment from a to b goes inside the box, once that's grown by the margin."""
    first, last = 0, 1
    for start, end, (low, high) in zip(a, b, box):
        low, high = low - margin, high + margin
        if start == end:
            if not low < start < high:
                return False
        else:
            enter, leave = sorted((edge - start) / (end - start) for edge in (low, high))
            first, last = max(first, enter), min(last, leave)
    return first < last


def audit(card, svg):
    """Checks the SVG that was made from a card, and returns how many times a piece was shed."""
    root = ET.fromstring(svg)
    named = {element.get("id"): element for element in root.iter()}
    reaches = {sprite.get("id"): reach(sprite) for sprite in next(root.iter(SVG + "defs"))}
    assert max(reaches.values()) <= 100, reaches
    fading, *groups = named["pieces"]
    pieces = [Piece(group, reaches) for group in groups]
    assert all(group[0].get("dur") == fading.get("dur") for group in groups), "out of step"
    x, y, width, height = (10 * card["greeting"][key] for key in ("x", "y", "width", "height"))
    greeting = (x, x + width), (y, y + height)
    picture = (0, 10 * card["width"]), (0, 10 * card["height"])
    ground = 10 * (card["height"] - card["ground"])

    check_timing(card, root, fading, pieces)
    check_backdrop(card, root, named)
    check_lettering(card, named["greeting"], greeting)

    shapes = {name: filled_shapes(named[name]) for name in reaches}
    rests_by_piece, exits, drawings = [[] for _ in pieces], [], []
    for piece, rests in zip(pieces, rests_by_piece):
        assert not enters(piece.steps[0][2], piece.steps[0][2], picture, piece.radius), "pops up"
        for start, end, a, b in piece.steps:
            assert not enters(a, b, greeting, piece.radius), f"covers the greeting at {start}"
            assert max(a[1], b[1]) <= ground, f"sinks at {start}"
            if a == b and start > piece.released:
                until = math.inf if end == piece.length else end
                if enters(a, a, picture, piece.radius):
                    rests.append(rest_of(piece, start, until, a, picture[0][1], ground))
                    if until == math.inf:
                        drawn = [[moved(point, piece.last_pose) for point in shape] for shape in shapes[piece.sprite]]
                        drawings.append((rests[-1], drawn))
                else:
                    assert until == math.inf, "comes back"
                    exits.append(start)

    rests = [rest for rests in rests_by_piece for rest in rests]
    floors = [floors_at(card, middle(column)) for column in range(card["width"] * 10 // COLUMN)]
    check_support(floors, rests)
    check_layers(rests_by_piece)
    check_touching(card, drawings)
    check_catching(card, floors, pieces)
    check_steepness(floors, rests)
    check_counts(card, pieces, rests, exits)
    return sum(rest.end != math.inf for rest in rests)


def check_timing(card, root, fading, pieces):
    """Everything repeats together and on time, and is down before it fades in the last second."""
    last_down = max((end for piece in pieces for _, end, a, b in piece.steps if a != b), default=0)
    length = 10 * card["loop"] if "loop" in card else last_down + 40
    for motion in fading, *root.iter(SVG + "animateTransform"):
        assert (motion.get("dur"), motion.get("repeatCount")) == (f"{length / 10:g}s", "indefinite"), "is mistimed"
    assert last_down <= length - 10, "fades in the air"
    assert fading.get("values") == "1;1;0", "fades wrongly"
    assert [round(time * length, 1) for time in numbers(fading.get("keyTimes"))] == [0, length - 10, length], \
        "fades wrongly"


def outlines(card, field):
    return [[(round(10 * x), round(10 * y)) for x, y in outline] for outline in card[field]]


def check_backdrop(card, root, named):
    """The other checks take the card's word for where things are, so the SVG has to agree."""
    width, height, depth = (10 * card[key] for key in ("width", "height", "ground"))
    window = root.find(SVG + "svg")
    assert numbers(root.get("viewBox")) == [0, 0, width, height]
    assert window.attrib == {"width": str(width), "height": str(height)}
    layers = [layer.get("id") for layer in window if layer.tag != SVG + "defs"]
    assert layers == [None, "branches", "ledges", "ground", "pieces", "greeting"]
    in_pieces = {element for group in named["pieces"] for element in group.iter()}
    for element in set(root.iter()) - in_pieces:
        assert element.get("transform") == ("scale(10)" if element is named["greeting"] else None), "is shifted"
    assert [float(named["ground"].get(key, 0)) for key in ("x", "y", "width", "height")] \
        == [0, height - depth, width, depth]
    for field in "branches", "ledges":
        assert [pairs(shape.get("points")) for shape in named[field]] == outlines(card, field), "scenery differs"
        assert all(shape.get("fill-rule") == "evenodd" for shape in named[field])


def check_directions(lines):
    """Each line reads as its first letter does, by Python's own Unicode tables."""
    for line in lines:
        first = next((unicodedata.bidirectional(c) for c in line.text or "" if c.isalpha()), "L")
        assert line.get("direction") == ("rtl" if first in ("R", "AL") else "ltr"), f"reads wrongly: {line.text}"


def check_lettering(card, group, box):
    """Letters are taken to reach 0.9 of their size above the baseline, and 0.3 below."""
    (left, right), (top, bottom) = box
    assert [line.text or "" for line in group] == card["greeting"]["text"].split("\n")
    assert group.get("text-anchor") == "middle"
    check_directions(group)
    clear_from, widest = top, 0
    for line in group:
        assert set(line.attrib) == {"x", "y", "font-size", "textLength", "lengthAdjust", "direction"}
        x, y, size, length = (10 * float(line.get(key)) for key in ("x", "y", "font-size", "textLength"))
        assert x == (left + right) / 2 and length <= right - left, "lettering is out of place"
        assert clear_from <= y - 0.9 * size and y + 0.3 * size <= bottom, "lettering is out of place"
        spare = 0.5 * size * len(re.findall("[^A-Za-z0-9 .,'!]", line.text or ""))  # README.md allows this.
        clear_from, widest = y + 0.3 * size, max(widest, length + spare)
    assert widest > 0.8 * (right - left) or len(group) * size > 0.7 * (bottom - top), "lettering is small"


def is_inside(outline, x, y):
    """Casts a ray to the left, where the program looks up and down."""
    return sum((ay <= y) != (by <= y) and ax + (y - ay) * (bx - ax) / (by - ay) < x
               for (ax, ay), (bx, by) in edges(outline)) % 2 == 1


def floors_at(card, x):
    """Maps each y that a piece may lie on to what's there: the ground, or an edge that isn't steep,
    with its own shape just below it and nothing just above, but for a branch behind a ledge. Heights
    are rounded to whole units, so a sliver or a gap that's thinner than one may not count."""
    ground = 10 * (card["height"] - card["ground"])
    shapes = [(field, outline) for field in ("ledges", "branches") for outline in outlines(card, field)]
    x += Fraction(1, 10**12)  # That misses every corner.
    half = Fraction(1, 2) - Fraction(1, 10**6)
    found = {ground: "ground"}
    for field, outline in shapes:
        hiding = [other for kind, other in shapes if kind in ("ledges", field)]
        for (ax, ay), (bx, by) in edges(outline):
            if min(ax, bx) < x < max(ax, bx) and 5 * abs(by - ay) <= 4 * abs(bx - ax):
                y = ay + (x - ax) * (by - ay) / (bx - ax)
                floor = math.floor(y + 1 - half)
                over, under = ([other for other in hiding if is_inside(other, x, level)]
                               for level in (floor - 1 + half, floor + half))

                # If two shapes start at the same height, the first one counts, even if they're equal.
                if 0 < floor < ground and not over and under and under[0] is outline:
                    found[floor] = field
    return found


def check_support(floors, rests):
    """Each piece lies exactly on a floor, or on a piece that's there for the whole of its rest."""
    by_upper_side = defaultdict(list)
    for rest in rests:
        by_upper_side[rest.column, rest.upper_side].append(rest)
    for rest in rests:
        assert (rest.underside in floors[rest.column]
                or any(under.start <= rest.start and rest.end <= under.end
                       for under in by_upper_side[rest.column, rest.underside])), f"floats: {rest}"


def check_layers(rests_by_piece):
    """A piece that finds its place on the ground taken is drawn over the pile that's there. A piece has
    one layer for the whole film, so that leaves out any of the pile that end up in front themselves."""
    taken = {(rest.column, rest.underside) for rests in rests_by_piece for rest in rests if not rest.may_be_in_front}
    drawn_over = defaultdict(list)
    for rests in filter(None, reversed(rests_by_piece)):
        last = rests[-1]
        if not last.may_be_in_front:
            for rest in rests:
                drawn_over[rest.column].append(rest)
        elif (last.column, last.underside) in taken:
            assert not any(over.start < last.start < over.end
                           for column in range(last.column - 1, last.column + 2)
                           for over in drawn_over[column]), f"is drawn behind the pile: {last}"


def touch(first, second):
    """Whether two outlines have any point in common."""
    def side(a, b, point):
        return (b[0] - a[0]) * (point[1] - a[1]) > (b[1] - a[1]) * (point[0] - a[0])

    return (any(is_inside(second, *point) for point in first) or is_inside(first, *second[0])
            or any(side(a, b, c) != side(a, b, d) and side(c, d, a) != side(c, d, b)
                   for a, b in edges(first) for c, d in edges(second)))


def check_touching(card, drawings):
    """In the last picture, what's drawn of each piece touches the scenery or the piece below it."""
    width, height, ground = 10 * card["width"], 10 * card["height"], 10 * (card["height"] - card["ground"])
    scenery = [[(0, ground), (width, ground), (width, height + 1), (0, height + 1)],
               *outlines(card, "ledges"), *outlines(card, "branches")]
    by_upper_side = defaultdict(list)
    for rest, drawn in drawings:
        by_upper_side[rest.column, rest.upper_side] += drawn
    for rest, drawn in drawings:
        assert any(touch(shape, under) for under in by_upper_side[rest.column, rest.underside] + scenery
                   for shape in drawn), f"is drawn in mid-air: {rest}"


def check_catching(card, floors, pieces):
    """A new piece that comes down on a ledge's top stops there. It may just miss the top's ends."""
    tops = [sorted(edge) for outline in outlines(card, "ledges") for edge in edges(outline)]
    for (left, left_y), (right, right_y) in tops:
        if left == right:
            continue

        def height(x):
            return left_y + (x - left) * (right_y - left_y) / (right - left)

        lined = {column for column, found in enumerate(floors) for floor, field in found.items()
                 if field == "ledges" and abs(floor - height(middle(column))) <= 1}
        inner = {column for column in lined if {column - 1, column + 1} <= lined}
        for piece in pieces if inner else []:
            for (ax, ay), (bx, by) in zip(piece.first_flight, piece.first_flight[1:]):
                over, under = height(ax) - ay, by - height(bx)
                if over >= 0 and under > 0:
                    x = ax + (bx - ax) * over / (over + under)
                    if left <= x <= right and x // COLUMN in inner:
                        assert piece.first_flight[-1][1] <= height(x) + LARGEST_STEP, \
                            f"falls through a ledge at x = {x:.0f}"


def stacks_of(floors, rests):
    """For each column, maps each floor to the highest and the lowest y that its stack's top can be.
    They differ only if one stack has grown up past another, and the SVG can't say whose a piece is."""
    staying = defaultdict(list)
    seats = Counter((column, floor) for column, found in enumerate(floors) for floor in found)

    def add(rest):
        staying[rest.column, rest.underside].append(rest.upper_side)
        seats[rest.column, rest.upper_side] += 1

    def is_lain_on(rest):
        return len(staying[rest.column, rest.upper_side]) > seats[rest.column, rest.upper_side]

    for rest in rests:
        if not rest.may_be_in_front:
            add(rest)

    # Of the others, one may be the bottom of the ground's stack, if nothing else is.
    for rest in sorted(rests, key=lambda rest: (not is_lain_on(rest), rest.upper_side)):
        if rest.may_be_in_front and not staying[rest.column, rest.underside]:
            add(rest)
    assert all(len(ys) <= seats[place] for place, ys in staying.items()), "two pieces share a seat"

    def tops(column, floor):
        found, level = [], {floor}
        while level:
            found += [y for y in level if len(staying[column, y]) < seats[column, y]]
            level = {above for y in level for above in staying[column, y]}
        return min(found), max(found)

    return [{floor: tops(column, floor) for floor in found} for column, found in enumerate(floors)]


def steep_stacks(floors, rests):
    def foot(floor, others):
        """At a surface's end or a branch's front, there's only its floor, or a pile that has risen past it."""
        return min([floor] + [high for low, (high, _) in others.items() if low > floor])

    stacks = stacks_of(floors, rests)
    for column, found in enumerate(stacks):
        for floor, (_, top) in found.items():
            if floors[column][floor] == "branches" and foot(floor, found) - top > DEEPEST_ON_BRANCH:
                yield column, floor, top
            for beside in stacks[max(column - 1, 0):column] + stacks[column + 1:column + 2]:
                joined = [high for low, (high, _) in beside.items() if abs(low - floor) <= LARGEST_STEP]
                if max(joined or [foot(floor, beside)]) - top > STEEPEST:
                    yield column, floor, top


def check_steepness(floors, rests):
    """No pile is too steep at the end, and none stands like that for two seconds before then."""
    def steep_in(frame):
        return set(steep_stacks(floors, [rest for rest in rests if rest.start <= frame < rest.end]))

    last = max((rest.start if rest.end == math.inf else rest.end for rest in rests), default=0)
    assert not steep_in(last), f"too steep: {steep_in(last)}"
    samples = [steep_in(frame) for frame in range(0, last, 5)]
    for i in range(len(samples) - 4):
        lasting = set.intersection(*samples[i:i + 5])
        assert not lasting, f"stays too steep from frame {5 * i}: {lasting}"


def check_counts(card, pieces, rests, exits):
    _, *rows, summary = run(card, "--counts").splitlines()
    assert "loop" not in card or [numbers(row)[0] for row in rows] == list(range(card["loop"] + 1))
    moving = Counter(frame for piece in pieces for start, end, a, b in piece.steps if a != b
                     for frame in range(start, end))
    for row in rows:
        frame = 10 * numbers(row)[0]
        released = sum(piece.released <= frame for piece in pieces)
        falling = moving[frame]
        resting = sum(rest.start <= frame < rest.end for rest in rests)
        gone = sum(start <= frame for start in exits)
        assert numbers(row)[1:] == [released, falling, resting, gone], f"miscounted: {row}"
        assert released == falling + resting + gone
    released, held_back, _ = numbers(summary)
    assert released == len(pieces) and released + held_back == sum(card["mix"].values())
