#!/usr/bin/env python3
"""Checks in screenshots, as seen.py does, that a group stands out and that the rest still shows."""
import math
import sys

sys.dont_write_bytecode = True
from seen import DESKTOP, GROUND, PHONE, ROUNDELS, SAND
from seen import Drawing, expect, failures, photograph, washed_share

BRIGHT, RECEDING = ".bright > g:first-of-type", ".receding"

# For each drawing, where the group's dots are and where all the dots are.
DRAWINGS = {
    svg: [(svg, BRIGHT), (svg, RECEDING)] for svg in ["#laid svg", "#picture svg"] + ROUNDELS
} | {
    "swept": [("#scoop", BRIGHT), ("#swept svg", "")],
    "river": [("#members-afloat", ""), ("#afloat", "")],
}


def drawings(name, window, steps):
    parts = [part for pair in DRAWINGS.values() for part in pair]
    question = ", ".join(f'describe(tab, "{svg}", part: "{part}")' for svg, part in parts)
    screenshot, descriptions = photograph(name, window, steps, f"[{question}]")
    found = [
        Drawing(text, screenshot, svg in ROUNDELS)
        for (svg, _), text in zip(parts, descriptions, strict=True)
    ]
    return dict(zip(DRAWINGS, zip(found[::2], found[1::2]), strict=True))


def each_dot(drawing):
    return [(dot, SAND[color]) for color, dots in drawing.dots.items() for dot in dots]


def on_open_water(page, dots):
    river, discs = page["river"][0], [page[svg][0] for svg in ROUNDELS]
    return [
        (dot, color) for dot, color in dots
        if all(
            math.dist(river.in_window(dot), disc.in_window((0, 0))) > 0.62 * disc.width
            for disc in discs
        )
    ]


def expect_group_to_stand_out(scene, page):
    for name, (group, everything) in page.items():
        def in_the_open(dots):
            return on_open_water(page, dots) if name == "river" else dots

        # Members lie under each other and the ring, most of all in a roundel.
        members = in_the_open(each_dot(group))
        seen = sum(math.dist(group.pixel(dot), color) < 50 for dot, color in members)
        least = 0.2 if name in ROUNDELS else 0.7
        expect(seen > least * len(members), f"{scene}: {seen} of {len(members)} stand out in {name}")

        strengths = sorted(
            math.dist(everything.pixel(dot), GROUND["slate"]) / math.dist(color, GROUND["slate"])
            for dot, color in in_the_open(set(each_dot(everything)) - set(each_dot(group)))
        )
        typical = strengths[len(strengths) // 2]
        expect(0.25 < typical < 0.7, f"{scene}: the rest is {typical:.0%} as bright in {name}")

    # Only a rim is pale in all of red, green and blue.
    river, _ = page["river"]
    for (x, y), _ in on_open_water(page, each_dot(river)):
        rim = [(x + 17 * math.cos(step), y + 17 * math.sin(step)) for step in range(19)]
        is_crowded = sum(math.dist((x, y), dot) < 32 for dot, _ in each_dot(river)) > 1
        pale = sum(min(river.pixel(point)) > 120 for point in rim)
        expect(is_crowded or pale > 15, f"{scene}: the traveler at {x}, {y} has no rim")


def main():
    steps = [
        "steer_to(tab, petal)", "tab.click(handful)",
        'tab.type("Sweeping", "55")', 'tab.click("Little Sandbar")',
    ]
    for scene, window in [("handful", DESKTOP), ("handful-on-a-phone", PHONE)]:
        page = drawings(scene, window, steps)
        expect_group_to_stand_out(scene, page)
        share = washed_share(page["#picture svg"][1], 30, 70)
        expect(share > 0.95, f"{scene}: the wash fills only {share:.0%} of the small gaps")

    sys.exit("\n".join(failures) or 0)


if __name__ == "__main__":
    main()
