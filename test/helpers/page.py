"""Photographs the page, and finds its drawings in the screenshot.

The page tests read what's drawn, but can read the pixels only of a canvas. So this has `stet eval`
take screenshots. They're left in tmp/screenshots.
"""
import json
import math
import re
import subprocess

from .colors import SAND
from .png import Screenshot

# A window's width, height and pixel ratio. The ratio lets the smallest dot cover a whole pixel.
DESKTOP = (1280, 800, 2)
PHONE = (390, 1400, 4)

ROUNDELS = [f".station:nth-of-type({number}) svg" for number in range(1, 11)]

# The page tests' helpers that a script's steps may use.
IMPORTS = [
    "import ./controls { handful, slide, steer_to }",
    "import ./drawings { ring }",
    "import ./grains { passing_grain, petal }",
    "import ./layout { open_with }",
]


# A drawing is named by its <svg>'s selector. While a group is followed it has two sets of dots,
# and these name one of them.
def bright(svg):
    return svg, ".bright > g:first-of-type"


def receding(svg):
    return svg, ".receding"


class Drawing:
    """An <svg>: where it is in the window, and the dots that it says it has."""

    def __init__(self, description, screenshot, is_roundel=False):
        box, view_box, *paths = description.split(",")
        self.screenshot = screenshot
        x, y, self.width = map(float, box.split())

        # Chromium paints from a whole pixel. A roundel is placed by its center, and not its corner.
        # That's laid out in 64ths of a pixel, so one at exactly half mustn't be read as just under.
        inset = self.width / 2 if is_roundel else 0
        placed = (round((edge + inset) * 64) / 64 for edge in (x, y))
        self.x, self.y = (math.floor(at + 0.5) - inset for at in placed)
        self.left, self.top, self.units, _ = map(float, view_box.split())
        self.dots = {
            color: [(int(x), int(y)) for x, y in re.findall(r"M(-?\d+) (-?\d+)", path)]
            for color, path in zip(SAND, paths)
        }

    def each_dot(self):
        """Each dot's point, and the name of its color."""
        return [(dot, color) for color, dots in self.dots.items() for dot in dots]

    def in_window(self, point):
        scale = self.width / self.units
        return self.x + (point[0] - self.left) * scale, self.y + (point[1] - self.top) * scale

    def pixel(self, point):
        return self.screenshot.pixel(*self.in_window(point))


class Photo:
    """A fresh page, after some steps in Stet. `photo[name]` is each of the drawings that are named.

    `question` is a list of texts in Stet, which are then in `answers`.
    """

    def __init__(self, scene, window, steps, names, question="List<Text>()"):
        width, height, ratio = window
        parts = [(name, "") if isinstance(name, str) else name for name in names]
        described = ", ".join(f'describe(tab, "{svg}", part: "{part}")' for svg, part in parts)
        texts = evaluate([
            f"tab = open_with(:mouse, {width}, {height}, pixel_ratio: {ratio}.0)",
            *steps,
            f'tab.screenshot("{scene}")',
            f'([{described}][..] + {question}).join(";")',
        ]).split(";")

        descriptions, self.answers = texts[:len(names)], texts[len(names):]
        self.scene = scene
        self.screenshot = Screenshot(f"tmp/screenshots/{scene}.png", ratio)
        self.drawings = {
            name: Drawing(text, self.screenshot, svg in ROUNDELS)
            for name, (svg, _), text in zip(names, parts, descriptions, strict=True)
        }

    def __getitem__(self, name):
        return self.drawings[name]


def evaluate(steps):
    """Runs the steps in Stet, and returns the text that the last one gives."""
    command = ["stet", "eval", "site/src/helpers/for_scripts.tests", "--json", "--for", "2m"]
    lines = "\n".join([*IMPORTS, "; ".join(steps)])
    run = subprocess.run(command, input=lines, capture_output=True, text=True, timeout=300)
    assert run.returncode == 0, run.stdout + run.stderr
    report = json.loads(run.stdout)["lines"][-1]
    assert [case["ending"] for case in report["cases"]] == ["finished"], report
    return report["cases"][0]["results"][-1].strip('"')
