"""The page's colors. They aren't read from style.css, so that a slip there is caught too."""

# These are in the order that a drawing's paths are described in.
SAND = {
    "wine": (173, 43, 60), "madder": (226, 73, 58), "lapis": (53, 96, 214),
    "sky": (102, 152, 242), "jade": (28, 159, 128), "mint": (98, 214, 174),
    "amber": (238, 138, 38), "saffron": (251, 194, 60), "chalk": (241, 233, 214),
}
GROUND = {"slate": (9, 12, 18), "night": (17, 22, 31), "water": (27, 66, 87)}
BANK = (111, 176, 204)
