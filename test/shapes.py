"""Boards and pieces for the scripts, each as a list of (row, column) squares."""

NEIGHBORS = [(0, 1), (1, 0), (0, -1), (-1, 0)]

DOT = [(0, 0)]
DOMINO = [(0, 0), (0, 1)]
O = [(0, 0), (0, 1), (1, 0), (1, 1)]
S = [(0, 1), (0, 2), (1, 0), (1, 1)]
T = [(0, 0), (0, 1), (0, 2), (1, 1)]


def rectangle(rows, columns):
    return [(row, column) for row in range(rows) for column in range(columns)]


def at_origin(squares):
    top, left = min(row for row, _ in squares), min(column for _, column in squares)
    return tuple(sorted((row - top, column - left) for row, column in squares))


def polyominoes(size):
    """Returns each connected shape of so many squares, in one of its poses."""

    def least_pose(squares):
        poses = []
        for _ in range(4):
            squares = [(column, -row) for row, column in squares]
            poses += [at_origin(squares), at_origin([(column, row) for row, column in squares])]
        return min(poses)

    shapes = {((0, 0),)}
    for _ in range(size - 1):
        shapes = {
            least_pose({*shape, (row + down, column + across)})
            for shape in shapes
            for row, column in shape
            for down, across in NEIGHBORS
            if (row + down, column + across) not in shape
        }
    return sorted(shapes)


def jigsaw(rng, side, count):
    """Cuts a square board into connected pieces with ragged edges."""
    bare = set(rectangle(side, side))
    pieces = [[] for _ in range(count)]
    frontier = list(zip(rng.sample(sorted(bare), count), pieces))
    while frontier:
        (row, column), piece = frontier.pop(rng.randrange(len(frontier)))
        if (row, column) in bare:
            bare.remove((row, column))
            piece.append((row, column))
            frontier += [((row + down, column + across), piece) for down, across in NEIGHBORS]
    return [piece for piece in pieces if piece]
