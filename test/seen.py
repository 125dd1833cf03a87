#!/usr/bin/env python3
"""Checks that the sand can be seen, by looking at the pixels that Chromium paints.

The page tests read what's drawn, but can read the pixels only of a canvas. So this has `stet eval`
take screenshots, and looks for each dot in them. They're left in tmp/screenshots.
"""
import json
import math
import re
import struct
import subprocess
import sys
import zlib
from functools import cache

# These aren't read from style.css, so that a slip there is caught too.
SAND = {
    "wine": (173, 43, 60), "madder": (226, 73, 58), "lapis": (53, 96, 214),
    "sky": (102, 152, 242), "jade": (28, 159, 128), "mint": (98, 214, 174),
    "amber": (238, 138, 38), "saffron": (251, 194, 60), "chalk": (241, 233, 214),
}
GROUND = {"slate": (9, 12, 18), "night": (17, 22, 31), "water": (27, 66, 87)}
BANK = (111, 176, 204)

# A window's width, height and pixel ratio. The ratio lets the smallest dot cover a whole pixel.
DESKTOP = (1280, 800, 2)
PHONE = (390, 1400, 4)

ROUNDELS = [f".station:nth-of-type({number}) svg" for number in range(1, 11)]
DRAWINGS = ["#laid svg", "#swept svg", "#scoop", "#afloat", "#picture svg"] + ROUNDELS

# The page tests' helpers that a script's steps may use.
IMPORTS = [
    "import ./controls { handful, slide, steer_to }",
    "import ./drawings { ring }",
    "import ./grains { passing_grain, petal }",
]


class Screenshot:
    def __init__(self, path, ratio):
        self.ratio = ratio
        with open(path, "rb") as file:
            png = file.read()
        width, height, depth, kind, _, _, interlace = struct.unpack(">IIBBBBB", png[16:29])
        assert depth == 8 and kind in (2, 6) and not interlace, "this reads only plain RGB or RGBA"
        self.step = 3 if kind == 2 else 4

        packed, at = b"", 8
        while at < len(png):
            size, tag = struct.unpack(">I4s", png[at:at + 8])
            if tag == b"IDAT":
                packed += png[at + 8:at + 8 + size]
            at += size + 12

        data, stride = zlib.decompress(packed), 1 + width * self.step
        self.rows, row = [], bytes(stride - 1)
        for start in range(0, height * stride, stride):
            row = self.unfilter(data[start], bytearray(data[start + 1:start + stride]), row)
            self.rows.append(row)

    def unfilter(self, method, row, above):
        for at in range(len(row) if method else 0):
            left, corner = (row[at - self.step], above[at - self.step]) if at >= self.step else (0, 0)
            up = above[at]
            if method < 4:
                guess = (left, up, (left + up) // 2)[method - 1]
            elif up == corner:
                guess = left
            else:
                guess = min(left, up, corner, key=lambda byte: abs(left + up - corner - byte))
            row[at] = (row[at] + guess) % 256
        return row

    def pixel(self, x, y):
        assert x >= 0 and y >= 0, "that's outside the window"
        start = int(x * self.ratio) * self.step
        return tuple(self.rows[int(y * self.ratio)][start:start + 3])


class Drawing:
    """An <svg>: where it is in the window, and the dots that it says it has."""

    def __init__(self, description, screenshot, is_roundel=False):
        box, view_box, *paths = description.split(",")
        self.screenshot = screenshot
        x, y, self.width = map(float, box.split())

        # Chromium paints from a whole pixel. A roundel is placed by its center, and not its corner.
        # That's laid out in 64ths of a pixel, so one at exactly half mustn't be read as just under.
        inset = self.width / 2 if is_roundel else 0
        placed = (round((edge + inset) * 64) / 64 for edge in (x, y))
        self.x, self.y = (math.floor(at + 0.5) - inset for at in placed)
        self.left, self.top, self.units, _ = map(float, view_box.split())
        self.dots = {
            color: [(int(x), int(y)) for x, y in re.findall(r"M(-?\d+) (-?\d+)", path)]
            for color, path in zip(SAND, paths)
        }

    def in_window(self, point):
        scale = self.width / self.units
        return self.x + (point[0] - self.left) * scale, self.y + (point[1] - self.top) * scale

    def pixel(self, point):
        return self.screenshot.pixel(*self.in_window(point))


def photograph(name, window, steps, question):
    """Takes the steps on a fresh page. Returns a screenshot, and the texts that `question` gives."""
    width, height, ratio = window
    line = "; ".join([
        'tab = open_tab("/")',
        f"tab.resize({width}, {height}, pixel_ratio: {ratio}.0)",
        *steps,
        f'tab.screenshot("{name}")',
        f'{question}.join(";")',
    ])
    command = ["stet", "eval", "site/src/helpers/for_scripts.tests", "--json", "--for", "2m"]
    lines = "\n".join([*IMPORTS, line])
    run = subprocess.run(command, input=lines, capture_output=True, text=True, timeout=300)
    assert run.returncode == 0, run.stdout + run.stderr
    report = json.loads(run.stdout)["lines"][-1]
    assert [case["ending"] for case in report["cases"]] == ["finished"], report

    answers = report["cases"][0]["results"][-1].strip('"').split(";")
    return Screenshot(f"tmp/screenshots/{name}.png", ratio), answers


def drawings(name, window, steps):
    question = f"{json.dumps(DRAWINGS)}.map(svg => describe(tab, svg))"
    screenshot, descriptions = photograph(name, window, steps, question)
    return {
        svg: Drawing(text, screenshot, svg in ROUNDELS)
        for svg, text in zip(DRAWINGS, descriptions, strict=True)
    }


failures = []


def expect(is_true, complaint):
    if not is_true:
        failures.append(complaint)


@cache
def color_of(pixel, opacity=1.0):
    """The name of the nearest color, given how strongly the sand is painted."""
    colors = dict(GROUND)
    for name, color in SAND.items():
        colors[name] = [opacity * a + (1 - opacity) * b for a, b in zip(color, GROUND["night"])]
    return min(colors, key=lambda name: math.dist(colors[name], pixel))


def uncovered(page, svg, color):
    """Leaves out the dots that another drawing is meant to lie over."""
    dots = page[svg].dots[color]
    if svg == "#swept svg":
        return set(dots) - set(page["#scoop"].dots[color])
    if svg == "#afloat":
        discs = [(page[disc].in_window((0, 0)), 0.62 * page[disc].width) for disc in ROUNDELS]
        return [
            dot for dot in dots
            if all(math.dist(page[svg].in_window(dot), center) > reach for center, reach in discs)
        ]
    return dots


def expect_dots_to_show(scene, page, has_every_color):
    for svg, drawing in page.items():
        opacity = 0.58 if svg == "#swept svg" else 1.0

        # Dots overlap in a roundel and on the river, so many lie under others.
        least = 0.2 if svg in ROUNDELS or svg == "#afloat" else 0.85
        for color in SAND:
            dots = uncovered(page, svg, color)
            seen = sum(color_of(drawing.pixel(dot), opacity) == color for dot in dots)
            expect(
                seen >= least * len(dots) and (seen > 0 or not has_every_color),
                f"{scene}: {seen} of {len(dots)} {color} dots can be seen in {svg}",
            )


def washed_share(picture, nearest, furthest):
    """How much of the slate is colored, where the nearest grain is within these distances."""
    grains = [dot for dots in picture.dots.values() for dot in dots]
    grid = [(x, y) for x in range(-890, 900, 40) for y in range(-870, 900, 40)]
    points = [
        point for point in grid
        if math.hypot(*point) < 900
        and nearest < min(math.dist(point, grain) for grain in grains) < furthest
    ]
    return sum(math.dist(picture.pixel(point), GROUND["slate"]) > 15 for point in points) / len(points)


def expect_river_and_rings_to_show():
    # By the end nothing is afloat, so the water is bare.
    steps = ['tab.type("Years", "3120")', 'tab.click("Follow a grain")']
    left_edges = 'tab.bounding_boxes(css(".ring")).map(box => "{box.x} {box.y + box.height / 2.0}")'
    question = f'([describe(tab, "#afloat")] + {left_edges})'
    screenshot, [description, *rings] = photograph("followed", DESKTOP, steps, question)

    # The river runs upright through x = 3040, and in steady rain it's 134 wide.
    river = Drawing(description, screenshot)
    for x, color in [(2969, BANK), (2980, GROUND["water"]), (3100, GROUND["water"]), (3111, BANK)]:
        expect(math.dist(river.pixel((x, 780)), color) < 30, f"the river can't be seen at x = {x}")

    # The grain is ringed as laid, as swept, at its stop and in the large picture.
    expect(len(rings) == 4, f"there are {len(rings)} rings")
    for ring in rings:
        left, y = map(float, ring.split())
        edge = [screenshot.pixel(left + step / 2, y) for step in range(-4, 5)]
        expect(any(min(pixel) > 245 for pixel in edge), f"the ring at {ring} can't be seen")


def main():
    page = drawings("wedge", DESKTOP, ['tab.type("Sweeping", "3")', 'tab.click("Footbridge")'])
    expect_dots_to_show("wedge", page, has_every_color=False)

    # The guide lines cross a few of the points.
    share = washed_share(page["#picture svg"], 200, math.inf)
    expect(share < 0.05, f"wedge: {share:.0%} of the slate is colored where there are no grains")

    patient = ['tab.type("Sweeping", "60")', 'tab.click("Little Sandbar")']
    for scene, window in [("whole", DESKTOP), ("whole-on-a-phone", PHONE)]:
        page = drawings(scene, window, patient)
        expect_dots_to_show(scene, page, has_every_color=True)
        share = washed_share(page["#picture svg"], 30, 70)
        expect(share > 0.95, f"{scene}: the wash fills only {share:.0%} of the small gaps")

    expect_river_and_rings_to_show()
    sys.exit("\n".join(failures) or 0)


if __name__ == "__main__":
    main()
