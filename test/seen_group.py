#!/usr/bin/env python3
"""Checks in screenshots that a group stands out, and that the rest still shows."""
import math
import sys

sys.dont_write_bytecode = True
from helpers.checks import expect, expect_wash_to_fill_small_gaps, finish, on_open_water
from helpers.colors import GROUND, SAND
from helpers.page import DESKTOP, PHONE, ROUNDELS, Photo, bright, receding

# Wherever the group is shown, the drawing of its dots and the drawing of all the dots.
PAIRS = {
    svg: (bright(svg), receding(svg)) for svg in ["#laid svg", "#picture svg"] + ROUNDELS
} | {
    "swept": (bright("#scoop"), "#swept svg"),
    "river": ("#members-afloat", "#afloat"),
}


def expect_group_to_stand_out(photo):
    scene, river = photo.scene, photo["#members-afloat"]
    roundels = [photo[receding(svg)] for svg in ROUNDELS]
    for name, pair in PAIRS.items():
        def in_the_open(dots):
            return on_open_water(dots, river, roundels) if name == "river" else dots

        group, everything = (photo[drawing] for drawing in pair)

        # Members lie under each other and the ring, most of all in a roundel.
        members = in_the_open(group.each_dot())
        seen = sum(math.dist(group.pixel(dot), SAND[color]) < 50 for dot, color in members)
        least = 0.2 if name in ROUNDELS else 0.7
        expect(seen > least * len(members), f"{scene}: {seen} of {len(members)} stand out in {name}")

        slate = GROUND["slate"]
        strengths = sorted(
            math.dist(everything.pixel(dot), slate) / math.dist(SAND[color], slate)
            for dot, color in in_the_open(set(everything.each_dot()) - set(group.each_dot()))
        )
        typical = strengths[len(strengths) // 2]
        expect(0.25 < typical < 0.7, f"{scene}: the rest is {typical:.0%} as bright in {name}")

    # Only a rim is pale in all of red, green and blue.
    for (x, y), _ in on_open_water(river.each_dot(), river, roundels):
        rim = [(x + 17 * math.cos(step), y + 17 * math.sin(step)) for step in range(19)]
        is_crowded = sum(math.dist((x, y), dot) < 32 for dot, _ in river.each_dot()) > 1
        pale = sum(min(river.pixel(point)) > 120 for point in rim)
        expect(is_crowded or pale > 15, f"{scene}: the traveler at {x}, {y} has no rim")


def main():
    steps = [
        "steer_to(tab, petal)", "tab.click(handful)",
        "slide(tab, minutes: 55)", 'tab.click("Little Sandbar")',
    ]
    for scene, window in [("handful", DESKTOP), ("handful-on-a-phone", PHONE)]:
        photo = Photo(scene, window, steps, [name for pair in PAIRS.values() for name in pair])
        expect_group_to_stand_out(photo)
        expect_wash_to_fill_small_gaps(scene, photo[receding("#picture svg")])

    finish()


if __name__ == "__main__":
    main()
