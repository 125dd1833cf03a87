#!/usr/bin/env python3
"""Checks the sliders' words in wide fonts, since a phone's own can't be known.

A page test can't choose its font. So this runs one in a Chromium that's offered no other.
"""
import os
import shutil
import subprocess
import tempfile
from pathlib import Path

# How many lines a setting may take in each font.
FONTS = {"DejaVu Sans": 1, "DejaVu Sans Mono": 2}


def font_file(family):
    if not shutil.which("fc-list"):
        return None
    command = ["fc-list", "--format", "%{file}\n", f"{family}:style=Book"]
    return min(subprocess.check_output(command, text=True).splitlines(), default=None)


def expect_room_in(font, lines):
    # The first check shows that the font took hold. In Liberation Sans, that name is 56 pixels wide.
    checks = [
        'expect open_with(:finger, 390, 800).bounding_box(css("label[for=sweeping]")).width > 60.0',
        f"expect_room_for_the_words(:finger, windows, lines: {lines})",
        f"expect_room_for_the_words(:mouse, windows, lines: {lines})",
    ]
    with tempfile.TemporaryDirectory() as folder:
        shutil.copy(font, folder)
        config = Path(folder, "fonts.conf")
        config.write_text(f"<fontconfig><dir>{folder}</dir><cachedir>{folder}</cachedir></fontconfig>")
        run = subprocess.run(
            ["stet", "eval", "site/src/slider_words.tests", "--for", "4m"],
            input="\n".join(checks), env=os.environ | {"FONTCONFIG_FILE": str(config)},
            capture_output=True, text=True, timeout=900,
        )

    assert run.returncode == 0, f"in {font}:\n{run.stdout}{run.stderr}"


def main():
    files = {family: font_file(family) for family in FONTS}
    if None in files.values():
        Path(os.environ["SKIP_FILE"]).write_text("it needs fontconfig and the DejaVu fonts")
        return

    for family, lines in FONTS.items():
        expect_room_in(files[family], lines)


if __name__ == "__main__":
    main()
