#!/usr/bin/env python3
"""Checks in screenshots that a small picture hides the travelers under it."""
import math
import sys

sys.dont_write_bytecode = True
from helpers.checks import expect, finish, on_open_water
from helpers.colors import GROUND, SAND
from helpers.page import DESKTOP, ROUNDELS, Photo, receding

FOLLOW = ["steer_to(tab, passing_grain)", "tab.click(handful)"]
MILL, TERRACE, POOL = ROUNDELS[2:5]


def in_disc(disc, river, dot):
    """Where a dot on the river is, in the units of a small picture."""
    (x, y), (center_x, center_y) = river.in_window(dot), disc.in_window((0, 0))
    scale = disc.units / disc.width
    return (x - center_x) * scale, (y - center_y) * scale


def under_bare_slate(disc, river):
    """The points of a small picture that have a traveler under them, and no grain of its own near."""
    own = [dot for dot, _ in disc.each_dot()]
    points = [in_disc(disc, river, dot) for dot, _ in river.each_dot()]
    return [
        point for point in points
        if math.hypot(*point) < 1000 and all(math.dist(point, dot) > 70 for dot in own)
    ]


def expect_travelers_to_be_hidden():
    names = ["#members-afloat", "#afloat"] + [receding(svg) for svg in ROUNDELS]
    photo = Photo("passing", DESKTOP, FOLLOW + ["slide(tab, year: 15)"], names)
    members, travelers = photo["#members-afloat"], photo["#afloat"]
    for svg in ROUNDELS[:9]:
        disc = photo[receding(svg)]
        points = under_bare_slate(disc, travelers)
        seen = sum(math.dist(disc.pixel(point), GROUND["slate"]) > 5 for point in points)
        expect(seen == 0, f"{seen} of {len(points)} travelers show through {svg}")

    for svg in [MILL, TERRACE, POOL]:
        disc = photo[receding(svg)]
        expect(len(under_bare_slate(disc, members)) > 20, f"too few members are under {svg} to tell")

    # They're crowded here, so many lie under another's dot or rim.
    roundels = [photo[receding(svg)] for svg in ROUNDELS]
    in_the_open = on_open_water(members.each_dot(), members, roundels)
    seen = sum(math.dist(members.pixel(dot), SAND[color]) < 50 for dot, color in in_the_open)
    expect(seen > 0.7 * len(in_the_open), f"{seen} of {len(in_the_open)} stand out on open water")


def expect_ring_to_show():
    steps = FOLLOW + ["slide(tab, week: 845)", 'at = ring(tab, "#followed")']
    names = ["#afloat", receding(TERRACE)]
    photo = Photo("ring-passing", DESKTOP, steps, names, question='["{at.x}", "{at.y}"]')
    river, disc = photo["#afloat"], photo[receding(TERRACE)]
    x, y = map(int, photo.answers)
    for step in range(19):
        point = (x + 44 * math.cos(step), y + 44 * math.sin(step))
        expect(math.hypot(*in_disc(disc, river, point)) < 1000, "the ring isn't under the terrace")
        expect(min(river.pixel(point)) > 200, f"the ring can't be seen at {point}")


def main():
    expect_travelers_to_be_hidden()
    expect_ring_to_show()
    finish()


if __name__ == "__main__":
    main()
