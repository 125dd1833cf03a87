"""What the scripts that look at screenshots have in common."""
import math
import sys

from .colors import GROUND

# How far from its center a roundel covers the river, as a share of its width. The disc reaches 0.5.
# In transit_map.css a chosen one has a halo of 1.4cqw, and the smallest is 12cqw wide, which adds
# nearly 0.12.
ROUNDEL_REACH = 0.62

failures = []


def expect(is_true, complaint):
    if not is_true:
        failures.append(complaint)


def finish():
    """Ends the script, which fails if anything that it expected wasn't so."""
    sys.exit("\n".join(failures) or 0)


def on_open_water(dots, river, roundels):
    """Those of the river's dots that no roundel lies over."""
    discs = [(disc.in_window((0, 0)), ROUNDEL_REACH * disc.width) for disc in roundels]
    return [
        (dot, color) for dot, color in dots
        if all(math.dist(river.in_window(dot), center) > reach for center, reach in discs)
    ]


def washed_share(picture, nearest, furthest):
    """How much of the slate is colored, where the nearest grain is within these distances."""
    grains = [dot for dot, _ in picture.each_dot()]
    grid = [(x, y) for x in range(-890, 900, 40) for y in range(-870, 900, 40)]
    points = [
        point for point in grid
        if math.hypot(*point) < 900
        and nearest < min(math.dist(point, grain) for grain in grains) < furthest
    ]
    return sum(math.dist(picture.pixel(point), GROUND["slate"]) > 15 for point in points) / len(points)


def expect_wash_to_fill_small_gaps(scene, picture):
    share = washed_share(picture, 30, 70)
    expect(share > 0.95, f"{scene}: the wash fills only {share:.0%} of the small gaps")
