#!/usr/bin/env python3
"""The built program reads real files, exits with the right codes, and runs as README.md shows."""
import os
import pathlib
import re

from harness import expect, run

PROJECT = pathlib.Path(__file__).parent.parent


def check_command(args, code, text):
    title = " ".join(args)
    expect(title, run(title, args), code, text)


# The script starts in an empty folder.
strip = pathlib.Path("strip")
strip.write_text("board\n###\npiece domino\n##\n")
check_command(["strip"], 0, "But the board totals 3, which is 1 modulo 2.")
strip.write_text(strip.read_text() + "piece dot\n#\n")
check_command(["strip"], 0, "Possible.")
check_command(["--steps", "0", "strip"], 1, "Unknown.")
check_command(["missing"], 2, "no such file or folder")
check_command(["--help"], 0, "usage")
check_command(["--help"], 0, "'x<=3'")

if os.access("/dev/full", os.W_OK):
    with open("/dev/full", "w") as full:
        expect("lost output", run("lost output", ["strip"], stdout=full), 3, "is incomplete")

for name, text in [
    ("chessboard", "But the board totals 2."),
    ("ten-by-ten", "But the board totals 300, which is 4 modulo 8."),
    ("tetrominoes", "But the board totals 10, which is 0 modulo 2."),
    ("corners", "L (any number, may be turned and flipped) covers at most 0"),
    ("up-to", "would total at most 3 × 1 = 3."),
    ("pentominoes", "Possible."),
]:
    check_command([f"{PROJECT}/examples/{name}.txt"], 0, text)

readme = (PROJECT / "README.md").read_text(encoding="utf-8")
puzzles = re.findall(r"This is (examples/\S+txt).*\n\n```text\n([^`]*)```", readme)
answers = re.findall(r"\./wont-tile (examples/\S+)\n\n```text\n([^`]*)```", readme)
assert puzzles and answers, "README.md shows no puzzle, or no answer"
for path, shown in puzzles:
    assert (PROJECT / path).read_text() == shown, f"README.md shows another {path}"
for path, shown in answers:
    assert run(path, [PROJECT / path]).stdout == shown, f"README.md has another answer to {path}"
