"""Runs the built program, $PROGRAM, and checks what it prints and how long it takes."""
import os
import subprocess
import sys
import time

from shapes import at_origin

# The aim is half a minute. This leaves room for a slow or busy machine.
MAX_SECONDS = 60


def run(title, args, puzzle="", stdout=subprocess.PIPE):
    """Returns the finished process, or exits if it doesn't finish in time."""
    start = time.monotonic()
    try:
        process = subprocess.run(
            [os.environ["PROGRAM"], *args],
            input=puzzle,
            stdout=stdout,
            stderr=subprocess.PIPE,
            encoding="utf-8",
            timeout=MAX_SECONDS,
        )
    except subprocess.TimeoutExpired:
        sys.exit(f"{title}: no answer in {MAX_SECONDS} s")

    print(f"{title}: {time.monotonic() - start:.1f} s", flush=True)
    return process


def expect(title, process, code, text):
    """Exits unless the process ended with this exit code, and printed this text somewhere."""
    printed = (process.stdout or "") + process.stderr
    if process.returncode != code or text not in printed:
        sys.exit(
            f"{title}: expected exit code {code} and {text!r}, "
            f"but got {process.returncode}:\n{printed[-300:]}"
        )


def drawing(shape):
    squares = set(at_origin(shape))
    rows, columns = (1 + max(numbers) for numbers in zip(*squares))
    return "".join(
        "".join(".#"[(row, column) in squares] for column in range(columns)) + "\n"
        for row in range(rows)
    )


def each(options, shapes):
    return [(options, shape) for shape in shapes]


def check(title, board, pieces, expected, args=()):
    """Exits unless the answer comes in time, and has the expected text. Returns the answer.

    Each piece is its options and its shape. They're named p0, p1 and so on.
    """
    puzzle = "board\n" + drawing(board)
    for number, (options, shape) in enumerate(pieces):
        puzzle += f"piece p{number} {options}\n{drawing(shape)}"

    process = run(title, args, puzzle)
    expect(title, process, int(process.stdout.startswith("Unknown.")), expected)
    return process.stdout
