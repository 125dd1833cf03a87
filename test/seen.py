#!/usr/bin/env python3
"""Checks that the sand can be seen, by looking for each dot in the pixels that Chromium paints."""
import math
import sys
from functools import cache

sys.dont_write_bytecode = True
from helpers.checks import expect, expect_wash_to_fill_small_gaps, finish, on_open_water, washed_share
from helpers.colors import BANK, GROUND, SAND
from helpers.page import DESKTOP, PHONE, ROUNDELS, Photo

DRAWINGS = ["#laid svg", "#swept svg", "#scoop", "#afloat", "#picture svg"] + ROUNDELS


@cache
def color_of(pixel, opacity=1.0):
    """The name of the nearest color, given how strongly the sand is painted."""
    colors = dict(GROUND)
    for name, color in SAND.items():
        colors[name] = [opacity * a + (1 - opacity) * b for a, b in zip(color, GROUND["night"])]
    return min(colors, key=lambda name: math.dist(colors[name], pixel))


def uncovered(photo, svg):
    """Leaves out the dots that another drawing is meant to lie over."""
    dots = photo[svg].each_dot()
    if svg == "#swept svg":
        return set(dots) - set(photo["#scoop"].each_dot())
    if svg == "#afloat":
        return on_open_water(dots, photo[svg], [photo[disc] for disc in ROUNDELS])
    return dots


def expect_dots_to_show(photo, has_every_color):
    for svg in DRAWINGS:
        opacity = 0.58 if svg == "#swept svg" else 1.0

        # Dots overlap in a roundel and on the river, so many lie under others.
        least = 0.2 if svg in ROUNDELS or svg == "#afloat" else 0.85
        in_the_open = uncovered(photo, svg)
        for color in SAND:
            dots = [dot for dot, its_color in in_the_open if its_color == color]
            seen = sum(color_of(photo[svg].pixel(dot), opacity) == color for dot in dots)
            expect(
                seen >= least * len(dots) and (seen > 0 or not has_every_color),
                f"{photo.scene}: {seen} of {len(dots)} {color} dots can be seen in {svg}",
            )


def expect_river_and_rings_to_show():
    # By the end nothing is afloat, so the water is bare.
    steps = ["slide(tab, year: 60)", 'tab.click("Follow a grain")']
    left_edges = 'tab.bounding_boxes(css(".ring")).map(box => "{box.x} {box.y + box.height / 2.0}")'
    photo = Photo("followed", DESKTOP, steps, ["#afloat"], question=left_edges)
    river, rings = photo["#afloat"], photo.answers

    # The river runs upright through x = 3040, and in steady rain it's 134 wide.
    for x, color in [(2969, BANK), (2980, GROUND["water"]), (3100, GROUND["water"]), (3111, BANK)]:
        expect(math.dist(river.pixel((x, 780)), color) < 30, f"the river can't be seen at x = {x}")

    # The grain is ringed as laid, as swept, at its stop and in the large picture.
    expect(len(rings) == 4, f"there are {len(rings)} rings")
    for ring in rings:
        left, y = map(float, ring.split())
        edge = [photo.screenshot.pixel(left + step / 2, y) for step in range(-4, 5)]
        expect(any(min(pixel) > 245 for pixel in edge), f"the ring at {ring} can't be seen")


def main():
    photo = Photo("wedge", DESKTOP, ["slide(tab, minutes: 3)", 'tab.click("Footbridge")'], DRAWINGS)
    expect_dots_to_show(photo, has_every_color=False)

    # The guide lines cross a few of the points.
    share = washed_share(photo["#picture svg"], 200, math.inf)
    expect(share < 0.05, f"wedge: {share:.0%} of the slate is colored where there are no grains")

    patient = ["slide(tab, minutes: 60)", 'tab.click("Little Sandbar")']
    for scene, window in [("whole", DESKTOP), ("whole-on-a-phone", PHONE)]:
        photo = Photo(scene, window, patient, DRAWINGS)
        expect_dots_to_show(photo, has_every_color=True)
        expect_wash_to_fill_small_gaps(scene, photo["#picture svg"])

    expect_river_and_rings_to_show()
    finish()


if __name__ == "__main__":
    main()
