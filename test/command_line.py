#!/usr/bin/env python3
"""The built program reads real files, takes its options, and exits with the right codes."""
import os
import pathlib

from harness import expect, run

PROJECT = pathlib.Path(__file__).parent.parent


def check_command(args, code, text):
    title = " ".join(args)
    expect(title, run(title, args), code, text)


# The script starts in an empty folder.
strip = pathlib.Path("strip")
strip.write_text("board\n###\npiece domino\n##\n")
check_command(["strip"], 0, "But the board totals 3, which is 1 modulo 2.")
strip.write_text(strip.read_text() + "piece dot\n#\n")
check_command(["strip"], 0, "Possible.")
check_command(["--steps", "0", "strip"], 1, "Unknown.")
check_command(["missing"], 2, "no such file or folder")
check_command(["--help"], 0, "usage")
check_command(["--help"], 0, "'x<=3'")

if os.access("/dev/full", os.W_OK):
    with open("/dev/full", "w") as full:
        expect("lost output", run("lost output", ["strip"], stdout=full), 3, "is incomplete")

for name, text in [
    ("chessboard", "But the board totals 2."),
    ("ten-by-ten", "But the board totals 300, which is 4 modulo 8."),
    ("tetrominoes", "But the board totals 10, which is 0 modulo 2."),
    ("corners", "L (any number, may be turned and flipped) covers at most 0"),
    ("up-to", "would total at most 3 × 1 = 3."),
    ("pentominoes", "Possible."),
]:
    check_command([f"{PROJECT}/examples/{name}.txt"], 0, text)
