"""The cards that the audit tries. A maker that takes `rng` gives the same card for the same seed."""


def random_card(rng):
    """A small, crowded card, with a ledge on top of the greeting and jagged scenery around it."""
    width, height = rng.randint(150, 320), rng.randint(150, 260)
    left, top = rng.randint(0, width - 60), rng.randint(40, height - 60)
    right, bottom = left + 60, top + 30

    def jagged():
        x0, y0, x1, y1 = rng.choice([(-20, 0, left, height), (right, 0, width + 20, height),
                                     (0, -20, width, top), (0, bottom, width, height)])
        return [[rng.randint(x0, x1), rng.randint(y0, y1)] for _ in range(rng.randint(3, 6))]

    eave = rng.randint(0, 20)
    return {
        "width": width, "height": height, "ground": rng.randint(0, 30),
        "greeting": {"text": "<Joy> & \"peace\"", "x": left, "y": top, "width": 60, "height": 30},
        "ledges": [[[left - eave, top - 9], [right + eave, top - 9], [right, top], [left, top]], jagged()],
        "branches": [jagged(), jagged()],
        "mix": {"seeds": rng.randint(0, 60), "leaves": rng.randint(0, 200), "flakes": rng.randint(0, 500)},
        "wind": {"breeze": rng.randint(-40, 40), "gusts": rng.choice([0, 30, 80, 400])},
        "seconds": rng.choice([1, 8, 20]), "seed": rng.getrandbits(40),
    }


def roofed_card(rng):
    """A zigzag roof of any pitch that can hold a piece, in any wind."""
    ridge = [[x, 120 + i % 2 * rng.uniform(-40, 40)] for i, x in enumerate(range(20, 321, 50))]
    return {
        "width": 340, "height": 260, "ground": 10,
        "greeting": {"text": "Joy", "x": 0, "y": 240, "width": 20, "height": 10},
        "ledges": [ridge + [[x, y + 3] for x, y in reversed(ridge)]],
        "branches": [],
        "mix": {"seeds": 50, "leaves": 50, "flakes": 50},
        "wind": {"breeze": rng.choice([-300, -60, 0, 60, 300]), "gusts": rng.choice([0, 70, 1000])},
        "seed": rng.getrandbits(40),
    }


def tall_card(rng):
    """A low, wide greeting, so that many releases are struck out long after they were due."""
    return {
        "width": 210, "height": 900, "ground": 10, "seconds": 60,
        "greeting": {"text": "Joy", "x": 0, "y": 800, "width": 130, "height": 30},
        "ledges": [[[0, 60], [100, 60], [100, 70], [0, 70]]],
        "branches": [],
        "mix": {"leaves": 80, "flakes": 80},
        "wind": {"breeze": 0, "gusts": 20},
        "seed": rng.getrandbits(40),
    }


def low_card(rng):
    """A greeting on the ground under a shelf, and scenery beside it that a drift will bury."""
    width, height, depth = rng.randint(120, 260), rng.randint(90, 200), rng.choice([0, 5, 24])
    ground, left = height - depth, rng.choice([0, 2, 30])

    def slab():
        start, end = sorted(rng.sample(range(left + 30, width + 20), 2))
        first, last = (ground - rng.choice([0.1, 1, 3, 6, 10, 20]) for _ in range(2))
        return [[start, first], [end, last], [end, last + 2], [start, first + 2]]

    shelf = [[left - 8, ground - 36], [left + 38, ground - 36], [left + 30, ground - 30], [left, ground - 30]]
    return {
        "width": width, "height": height, "ground": depth,
        "greeting": {"text": "Joy", "x": left, "y": ground - 30, "width": 30, "height": 30},
        "ledges": [shelf, slab()],
        "branches": [slab(), slab()],
        "mix": {"seeds": rng.randint(0, 60), "leaves": rng.randint(0, 150), "flakes": rng.randint(0, 700)},
        "wind": {"breeze": rng.choice([-300, -40, 0, 40]), "gusts": rng.choice([0, 70, 400, 1000])},
        "seconds": rng.choice([1, 8, 20]), "seed": rng.getrandbits(40),
    }


def doubtful_ledge(rng):
    """A slab that may be too narrow, steep or thin, or too near the card's edge, the ground or the box."""
    width, thickness = rng.choice([2, 5, 7, 12]), rng.choice([0, 1, 2.8, 2.9, 6])
    rise = width * rng.choice([0, 0, 0, 0.8, -0.8, 0.9, -2])
    x, y = rng.choice([(rng.randint(-12, 2), 50), (rng.randint(110, 122), 50), (rng.randint(0, 25), 70),
                       (20, rng.choice([-1, 0, 1.1, 1.2, 3])), (20, rng.choice([109, 110, 111])),
                       (rng.randint(42, 66), 40 - thickness - max(rise, 0)), (rng.randint(42, 66), 60 - min(rise, 0))])
    return [[x, y], [x + width, y + rise], [x + width, y + rise + thickness], [x, y + thickness]]


def shelf_card(depth):
    top = 240 - depth
    return {
        "width": 400, "height": 300, "ground": depth, "theme": "night", "mix": {"flakes": 2000},
        "greeting": {"text": "Noel", "x": 140, "y": top, "width": 120, "height": 60},
        "ledges": [[[120, top - 10], [280, top - 10], [280, top], [120, top]]], "branches": [],
    }


FALLEN_BRANCH = {
    "width": 800, "height": 560, "ground": 24, "theme": "night", "mix": {"flakes": 3000},
    "greeting": {"text": "Happy holidays", "x": 250, "y": 150, "width": 300, "height": 100},
    "ledges": [], "branches": [[[0, 530], [800, 530], [800, 538], [0, 538]]],
}

SHELF = [[20, 120], [200, 120], [200, 130], [20, 130]]
BRANCH_BEHIND_LEDGE = {
    "width": 300, "height": 240, "ground": 10, "mix": {"flakes": 1500},
    "greeting": {"text": "Joy", "x": 230, "y": 20, "width": 60, "height": 30},
    "ledges": [SHELF], "branches": [SHELF],
}

WIDE_GREETING = {
    "width": 800, "height": 560, "ground": 24, "theme": "night", "mix": {"flakes": 1500},
    "greeting": {"text": "Happy holidays\nfrom all of us", "x": 150, "y": 180, "width": 500, "height": 140},
    "ledges": [[[300, 460], [500, 460], [500, 472], [300, 472]]], "branches": [],
}


def parted(card, around):
    return {**card, "wind": {**card.get("wind", {}), "around": around}}
