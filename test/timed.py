"""Draws large puzzles, and times the built program, $PROGRAM, on them."""
import os
import subprocess
import sys
import time

# The aim is half a minute. This leaves room for a slow or busy machine.
MAX_SECONDS = 60
NEIGHBORS = [(0, 1), (1, 0), (0, -1), (-1, 0)]


def rectangle(rows, columns):
    return [(row, column) for row in range(rows) for column in range(columns)]


def at_origin(squares):
    top, left = min(row for row, _ in squares), min(column for _, column in squares)
    return tuple(sorted((row - top, column - left) for row, column in squares))


def polyominoes(size):
    """Returns each connected shape of so many squares, in one of its poses."""

    def least_pose(squares):
        poses = []
        for _ in range(4):
            squares = [(column, -row) for row, column in squares]
            poses += [at_origin(squares), at_origin([(column, row) for row, column in squares])]
        return min(poses)

    shapes = {((0, 0),)}
    for _ in range(size - 1):
        shapes = {
            least_pose({*shape, (row + down, column + across)})
            for shape in shapes
            for row, column in shape
            for down, across in NEIGHBORS
            if (row + down, column + across) not in shape
        }
    return sorted(shapes)


def jigsaw(rng, side, count):
    """Cuts a square board into connected pieces with ragged edges."""
    bare = set(rectangle(side, side))
    pieces = [[] for _ in range(count)]
    frontier = list(zip(rng.sample(sorted(bare), count), pieces))
    while frontier:
        (row, column), piece = frontier.pop(rng.randrange(len(frontier)))
        if (row, column) in bare:
            bare.remove((row, column))
            piece.append((row, column))
            frontier += [((row + down, column + across), piece) for down, across in NEIGHBORS]
    return [piece for piece in pieces if piece]


def drawing(shape):
    squares = set(at_origin(shape))
    rows, columns = (1 + max(numbers) for numbers in zip(*squares))
    return "".join(
        "".join(".#"[(row, column) in squares] for column in range(columns)) + "\n"
        for row in range(rows)
    )


def each(options, shapes):
    return [(options, shape) for shape in shapes]


def check(title, board, pieces, expected, args=()):
    """Exits unless the answer comes in time, and has the expected text. Returns the answer."""
    puzzle = "board\n" + drawing(board)
    for number, (options, shape) in enumerate(pieces):
        puzzle += f"piece p{number} {options}\n{drawing(shape)}"

    start = time.monotonic()
    try:
        run = subprocess.run(
            [os.environ["PROGRAM"], *args],
            input=puzzle,
            capture_output=True,
            encoding="utf-8",
            timeout=MAX_SECONDS,
        )
    except subprocess.TimeoutExpired:
        sys.exit(f"{title}: no answer in {MAX_SECONDS} s")

    if run.returncode != run.stdout.startswith("Unknown.") or expected not in run.stdout:
        ending = run.stdout[-300:] + run.stderr
        sys.exit(f"{title}: expected {expected!r}, but got exit code {run.returncode}:\n{ending}")

    print(f"{title}: {time.monotonic() - start:.1f} s", flush=True)
    return run.stdout
