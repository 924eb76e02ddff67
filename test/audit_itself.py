#!/usr/bin/env python3
"""Tests the audit itself, by giving it SVGs that break the rules."""
import re

from card_makers import BRANCH_BEHIND_LEDGE
from program import run
from rules import audit


def expect_fault(complaint, card, svg):
    try:
        audit(card, svg)
    except AssertionError as fault:
        assert complaint in str(fault), f"expected {complaint!r}, but got {fault!r}"
    else:
        raise AssertionError(f"the audit missed a fault: {complaint}")


def check_the_audit():
    """Spoils a good SVG in one way at a time, to show that the audit would notice."""
    card = {
        "width": 210, "height": 200, "ground": 20, "seconds": 4, "loop": 15, "branches": [],
        "greeting": {"text": "Hi", "x": 160, "y": 20, "width": 40, "height": 20},
        "ledges": [[[0, 100], [70, 100], [70, 110], [0, 110]], [[28, 110], [38, 110], [38, 180], [28, 180]]],
        "mix": {"leaves": 4, "flakes": 30},
    }
    svg = run(card)
    audit(card, svg)
    for complaint, pattern, replacement in [
        ("still picture", r"translate\(.*?\)", "translate(1800 300)"),
        ("still picture", r"rotate\((.*?)\)", r"rotate(\1 900 900)"),
        ("is stretched", r'(type="scale" values=")1', r"\g<1>3"),
        ("is shifted", r"id='pieces'", "id='pieces' transform='translate(90 0)'"),
        ("is shifted", r'scale\(10\)', "translate(90 0) scale(10)"),
        ("is mistimed", r'repeatCount="indefinite"', 'repeatCount="1"'),
        ("fades wrongly", r'keyTimes=".*?"', 'keyTimes="0;.5;1"'),
        ("scenery differs", r"700,1000", "700,990"),
        ("lettering is out of place", r'<text x="[\d.]+"', '<text x="150"'),
        ("lettering is out of place", r'(<text x="[\d.]+") y="[\d.]+"', r'\1 y="39"'),
        ("reads wrongly", r'direction="ltr"', 'direction="rtl"'),
        ("lettering is small", r'font-size=".*?" textLength=".*?"', 'font-size=".9" textLength=".9"'),
    ]:
        expect_fault(complaint, card, re.sub(pattern, replacement, svg, count=1))

    def with_flakes(*places):
        """The same card, with only these flakes, which come to rest in the first second."""
        length = re.search(r'dur=".*?"', svg)[0]
        flakes = "".join(
            f"<g transform='translate({x} {y})'><animateTransform attributeName='transform' type='translate' "
            f"values='{x} -50;{x} {y};{x} {y}' keyTimes='0;.05;1' {length} repeatCount='indefinite'/>"
            f"<use href='#puff' fill='#fff' transform='scale(0.5)'/></g>" for x, y in places)
        return re.sub(r"(<animate .*?/>).*(</g>\s*<g id=.greeting)", rf"\1{flakes}\2", svg, flags=re.S)

    # The first of these is well supported, and only differs from what --counts says.
    expect_fault("miscounted", card, with_flakes((105, 987), (110, 961), (1000, 1787)))
    expect_fault("is mistimed", {**card, "loop": 60}, svg)
    late = re.sub(r'dur=".*?"', 'dur="10s"', with_flakes((105, 987))).replace("0;.05;1", "0;.91;1")
    expect_fault("fades in the air", {**card, "loop": 10}, late)
    expect_fault("floats", card, with_flakes((105, 1113)))  # hanging under the ledge
    expect_fault("floats", card, with_flakes((105, 1087)))  # lying on its underside
    expect_fault("floats", card, with_flakes((315, 1087)))  # on the post's top, which the ledge covers
    expect_fault("floats", card, with_flakes((390, 1400)))  # on the post's side
    expect_fault("floats", card, with_flakes((720, 987)))  # past the ledge's end
    expect_fault("floats", card, with_flakes((105, 987), (105, 960)))  # a hair above another
    specks = with_flakes((105, 987)).replace('r="99"', 'r="99" fill="none"').replace('r="74"', 'r="9"')
    expect_fault("drawn in mid-air", card, specks)
    expect_fault("sinks", card, with_flakes((1000, 1801)))
    expect_fault("sinks", card, with_flakes((1000, 2100)))  # out by the bottom
    expect_fault("falls through", card, with_flakes((175, 1787)))
    expect_fault("share a seat", card, with_flakes((105, 987), (110, 987)))
    expect_fault("share a seat", card, with_flakes((1000, 1787), (1005, 1787)))  # though neither was shed
    expect_fault("too steep", card, with_flakes((1000, 1787), (1000, 1761), (1000, 1735)))
    expect_fault("too steep", card, with_flakes((600, 987), (670, 987), (670, 961), (670, 935)))  # at the end


def check_branch_depth():
    """A pile that a ledge may hold is too deep for the branch behind it, once the ledge is taken away."""
    svg = re.sub(r'(<g id="ledges".*?>).*?</g>', r"\1</g>", run(BRANCH_BEHIND_LEDGE))
    expect_fault("too steep", {**BRANCH_BEHIND_LEDGE, "ledges": []}, svg)


if __name__ == "__main__":
    check_the_audit()
    check_branch_depth()
