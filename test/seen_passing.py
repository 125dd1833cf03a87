#!/usr/bin/env python3
"""Checks in screenshots, as seen.py does, that a small picture hides the travelers under it."""
import math
import sys

sys.dont_write_bytecode = True
from seen import DESKTOP, GROUND, ROUNDELS, Drawing, expect, failures, photograph
from seen_group import RECEDING, drawings, each_dot, on_open_water

FOLLOW = ["steer_to(tab, passing_grain)", "tab.click(handful)"]
MILL, TERRACE, POOL = ROUNDELS[2:5]


def in_disc(disc, river, dot):
    """Where a dot on the river is, in the units of a small picture."""
    (x, y), (center_x, center_y) = river.in_window(dot), disc.in_window((0, 0))
    scale = disc.units / disc.width
    return (x - center_x) * scale, (y - center_y) * scale


def under_bare_slate(disc, river):
    """The points of a small picture that have a traveler under them, and no grain of its own near."""
    own = [dot for dot, _ in each_dot(disc)]
    points = [in_disc(disc, river, dot) for dot, _ in each_dot(river)]
    return [
        point for point in points
        if math.hypot(*point) < 1000 and all(math.dist(point, dot) > 70 for dot in own)
    ]


def expect_travelers_to_be_hidden():
    page = drawings("passing", DESKTOP, FOLLOW + ["slide(tab, year: 15)"])
    members, travelers = page["river"]
    for svg in ROUNDELS[:9]:
        _, disc = page[svg]
        points = under_bare_slate(disc, travelers)
        seen = sum(math.dist(disc.pixel(point), GROUND["slate"]) > 5 for point in points)
        expect(seen == 0, f"{seen} of {len(points)} travelers show through {svg}")

    for svg in [MILL, TERRACE, POOL]:
        _, disc = page[svg]
        expect(len(under_bare_slate(disc, members)) > 20, f"too few members are under {svg} to tell")

    # They're crowded here, so many lie under another's dot or rim.
    in_the_open = on_open_water(page, each_dot(members))
    seen = sum(math.dist(members.pixel(dot), color) < 50 for dot, color in in_the_open)
    expect(seen > 0.7 * len(in_the_open), f"{seen} of {len(in_the_open)} stand out on open water")


def expect_ring_to_show():
    steps = FOLLOW + ['tab.type("Years", "845")', 'at = ring(tab, "#followed")']
    terrace = f'describe(tab, "{TERRACE}", part: "{RECEDING}")'
    question = f'[describe(tab, "#afloat"), {terrace}, "{{at.x}} {{at.y}}"]'
    screenshot, [river, disc, center] = photograph("ring-passing", DESKTOP, steps, question)
    river, disc = Drawing(river, screenshot), Drawing(disc, screenshot, is_roundel=True)
    x, y = map(int, center.split())
    for step in range(19):
        point = (x + 44 * math.cos(step), y + 44 * math.sin(step))
        expect(math.hypot(*in_disc(disc, river, point)) < 1000, "the ring isn't under the terrace")
        expect(min(river.pixel(point)) > 200, f"the ring can't be seen at {point}")


expect_travelers_to_be_hidden()
expect_ring_to_show()
sys.exit("\n".join(failures) or 0)
