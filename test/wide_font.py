#!/usr/bin/env python3
"""Checks the sliders' words in DejaVu Sans, a wide font, since a phone's own can't be known.

A page test can't choose its font. So this runs one in a Chromium that's offered no other.
"""
import os
import shutil
import subprocess
import sys
import tempfile
from pathlib import Path

WIDE_FONT = "DejaVu Sans:style=Book"

# The first line shows that the font took hold. In Liberation Sans, that name is 56 pixels wide.
CHECKS = [
    'expect open_with(:finger, 390, 800).bounding_box(css("label[for=sweeping]")).width > 60.0',
    "expect_room_for_the_words(:finger, windows)",
    "expect_room_for_the_words(:mouse, windows)",
]


def font_file():
    if not shutil.which("fc-list"):
        return None
    found = subprocess.check_output(["fc-list", "--format", "%{file}\n", WIDE_FONT], text=True)
    return min(found.splitlines(), default=None)


def main():
    font = font_file()
    if not font:
        Path(os.environ["SKIP_FILE"]).write_text("it needs fontconfig and DejaVu Sans")
        return

    with tempfile.TemporaryDirectory() as folder:
        shutil.copy(font, folder)
        config = Path(folder, "fonts.conf")
        config.write_text(f"<fontconfig><dir>{folder}</dir><cachedir>{folder}</cachedir></fontconfig>")
        run = subprocess.run(
            ["stet", "eval", "site/src/slider_words.tests", "--for", "4m"],
            input="\n".join(CHECKS), env=os.environ | {"FONTCONFIG_FILE": str(config)},
            text=True, timeout=900,
        )

    sys.exit(run.returncode)


if __name__ == "__main__":
    main()
