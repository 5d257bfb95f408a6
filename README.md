# Why It Won't Tile

`wont-tile` is for puzzle authors who suspect that a board can't be covered with their pieces, and want a reason that readers can check. You draw the board and the pieces in a text file, and it gives you one of three answers:

- **Impossible.** It writes a number on each square, in such a way that the pieces can never add up to the board's total.
- **Possible.** It draws a tiling.
- **Unknown.** It found neither a proof nor a tiling.

## A first puzzle

Can dominoes cover a chessboard without two opposite corners? This is examples/chessboard.txt:

```text
// A chessboard without two opposite corners.
board
.#######
########
########
########
########
########
########
#######.

piece domino
##
```

Build the program, and run it on that file:

    stet build -o wont-tile
    ./wont-tile examples/chessboard.txt

```text
Impossible. Number the squares like this:

      1 -1  1 -1  1 -1  1
   1 -1  1 -1  1 -1  1 -1
  -1  1 -1  1 -1  1 -1  1
   1 -1  1 -1  1 -1  1 -1
  -1  1 -1  1 -1  1 -1  1
   1 -1  1 -1  1 -1  1 -1
  -1  1 -1  1 -1  1 -1  1
   1 -1  1 -1  1 -1  1

Wherever a piece lies, add up the numbers under it:
  domino (any number, may be turned and flipped) covers 0 in all 108 placements.

So the pieces of any tiling would total 0.
But the board totals 2.
```

You can check this by eye. A domino always covers a 1 and a -1, so any number of dominoes cover 0, and the board doesn't total 0.

## Drawing a puzzle

A puzzle has one `board` and at least one named `piece`, each with a drawing under it. `#` is a square, and `.` or a space is a gap. A blank line ends a drawing, so draw an empty row as `.`. A comment runs from `//` to the end of its line. A line with only a comment is skipped, however it's indented, so it neither ends a drawing nor counts as a row.

A piece may be turned, flipped and used any number of times, unless its name is followed by one or two of these options:

| Option | Meaning |
|-|-|
| `x2` | Exactly two copies are used. |
| `x<=2` | Up to two copies are used, and none is fine. It's written without spaces, and a piece takes one count at most. |
| `no-flips` | It may be turned, but not flipped. |
| `fixed` | It may only slide. |

This is examples/ring.txt, which can be tiled:

```text
// A ring of ten squares.
board
####
#..#
####

piece L x2
###
#..

piece domino
##
```

    ./wont-tile examples/ring.txt

```text
Possible. Here is a tiling:

  ┌───────────┬───┐
  │ L   L   L │ L │
  │   ┌───────┤   │
  │ L │       │ L │
  ├───┴───┬───┘   │
  │ d   d │ L   L │
  └───────┴───────┘

  L: 2 copies
  domino: 1 copy, marked d
```

## Running it

The puzzle comes from the file that you name, or else from standard input.

    ./wont-tile --placements examples/tetrominoes.txt
    ./wont-tile --steps 5000 < examples/pentominoes.txt

A *placement* is one way for a piece to lie on the board. `--placements` prints every one of them after the answer, with its sum if there's a proof.

`--steps` is how many pieces the search for a tiling may lay before it gives up, however long that takes. Without it, the search stops after a million steps or 24 billion units of work, whichever comes first. A unit is about one look at a square or a placement, so that takes 5 to 15 seconds, and ends at the same step on every run. "Unknown" gives the steps that were taken.

The program exits with 0 for a proof or a tiling, 1 for unknown, 2 for bad input, and 3 if the output couldn't be written. A closed pipe, as with `| head`, gives 141.

## The kinds of proof

The program tries three things, and stops at the first that works:

1. The *solver* looks for a numbering under which each piece covers the same total wherever it lies.
2. The *search* looks for a tiling.
3. The *hunt* looks for a numbering under which each piece covers at most so much.

### Exact and modular proofs

In these proofs each piece covers zero, except that a piece with an exact count may cover some other fixed number. The solver works exactly, in fractions that it scales to whole numbers. It also works with remainders, modulo each prime or power of a prime up to 32. examples/ten-by-ten.txt and examples/tetrominoes.txt get proofs of that second kind.

### "At most" proofs

No L covers two corners of a 3 by 3 board, and there's room for only three Ls. The hunt puts that into numbers:

    ./wont-tile examples/corners.txt

```text
Impossible. Number the squares like this:

   2 -1  2
  -1 -1 -1
   2 -1  2

Wherever a piece lies, add up the numbers under it:
  L (any number, may be turned and flipped) covers at most 0 in all 16 placements.

So the pieces of any tiling would total at most 0.
But the board totals 3.
```

A piece with no count covers at most 0. A counted piece's limit is the most that it covers anywhere, which may be negative if its count is exact. The board totals more than the counts times their limits, and the difference is its *lead*. Such a proof is only given where there's no other and the search found no tiling, whatever `--steps` is.

- **If counting squares will do,** on a board of any size, every square gets 1 where the whole supply is smaller than the board, and -1 where the exactly counted pieces alone are larger. "Up to" pieces may be larger than the board.
- **Otherwise, on up to 150 squares,** it's always found if there is one. You get the numbering whose numbers, added up without their signs and divided by the lead, come to the least. If that has a number beyond 20, either side of zero, you get one with smaller numbers instead, if any is found. On a rectangle up to 10 by 10 with one tromino, tetromino or pentomino, no number goes beyond 50, and the answer takes under a second. Many pieces with "up to" counts take longer: about 10 seconds for the 108 heptominoes, and 40 for the 369 octominoes.
- **On a larger board,** the hunt looks for any numbering with small numbers, and may miss one. It gives up after a fixed amount of work, which is the same on every run and adds no more than about ten seconds. "Unknown" then says that it gave up. S tetrominoes on 20 by 20 are proved at once, and on 1,000 by 1,000 the hunt adds five seconds. On a board much larger than that, it gives up without starting.

### Proofs with "up to" counts

This puzzle has square tetrominoes, and a single square marked `x<=3`:

    ./wont-tile examples/up-to.txt

```text
Impossible. Number the squares like this:

   1  1  1  1  1
   0 -2  0 -2  0
   1  1  1  1  1

Wherever a piece lies, add up the numbers under it:
  O (any number, may be turned and flipped) covers at most 0 in all 8 placements.
  dot (up to 3, may be turned and flipped) covers at most 1 in all 15 placements.

So the pieces of any tiling would total at most 3 × 1 = 3.
But the board totals 6.
```

A tiling may use any number of such a piece, from none to its count, and the key says how many it used. An unused copy covers 0. So in an "at most" proof the piece's limit is never below 0, and in any other proof it covers 0, as a piece with no count does.

But if every piece has a count, and all the copies have exactly as many squares as the board, none can be left out. Failing any other exact or modular numbering, you then get the one that exact counts would, with a line such as:

```text
Every copy is needed, since the pieces and the board both have 20 squares.
```

Otherwise, one numbering has to rule out every count at once. So the answer may be unknown even though each count has a proof of its own, as with L tetrominoes and up to one single square on 5 by 6.

## Limits

"Unknown" doesn't mean that a puzzle is hard, since the search can miss an easy tiling. These can all be tiled, and are "Unknown" by default:

- T tetrominoes on 24 by 24.
- Dominoes and `x2` single squares on 14 by 14 without two opposite corners.
- Dominoes on 20 by 20 without the squares where 3 × row + column, counted from 0, is a multiple of 11.

Most hand-drawn puzzles take well under a second, and a 1,000 by 1,000 chessboard takes about five seconds. A few large pieces, such as 25 by 40 rectangles on 100 by 90 or a jigsaw of four, take about a second. A puzzle that uses up both the search's work and the hunt's takes about 25 seconds. These can take longer:

- **A large `--steps`.** Steps are slower with many pieces or large ones, and on a huge board whenever the last copy of a counted piece is laid. A million of them can take minutes.
- **The solver,** which never gives up. A jigsaw of four pieces that don't fit takes up to ten seconds on 40 by 40, and half a minute on 60 by 60. If a piece has 100 squares or more, a short search comes first, so a jigsaw that fits seldom gets that far. If one does, as with `--steps 0`, and its pieces are `fixed`, the fractions can take many minutes.
- **Millions of placements.** The 12 pentominoes on 500 by 500 take about 20 seconds and 3 GB, just to count squares.

## What's proved

The program is written in Stet, whose compiler proves claims about the code for every input. Every numbering and tiling goes through a check before it's printed, and these things are proved about the checks:

- If a numbering passes, the board can't be tiled, however few copies of an "up to" piece are used. The numbering holds for every legal placement, with every turn and flip that you allowed.
- If an "at most" numbering passes, no legal placement covers more than its piece's limit, and the board totals more than the counts times their limits.
- If a tiling passes, it covers each square exactly once, with your pieces moved only as you allowed. It meets each exact count, and stays within each "up to" count.
- A numbering or a tiling that's right always passes.

These are proved too:

- The answer begins with "Impossible." only for a numbering that's right, with "Possible." only for a tiling that's right, and otherwise with "Unknown."
- The list of placements has each set of squares that a piece can legally cover, once for that piece, and nothing else.
- If every piece has a count, and all the copies have as many squares as the board, any tiling uses every copy. An exact or modular numbering relies on an "up to" count only then.
- No two of the puzzle's pieces get the same mark in a tiling.

The proofs start from the puzzle as it was read, and stop at the answer's first word. Reading your file is only tested, and so is printing the rest: the numbers, limits, drawings and lists. The proofs don't say that an answer is found, or that the program finishes without crashing.

A legal placement is defined in src/placements.stet, a tiling in src/tiling.stet, and a numbering in src/numbering.stet.

## What's checked on every run

The solver, the search and the hunt aren't proved. Whatever they propose goes through the checks above, and a wrong proposal would stop the program before it printed anything.

That no "at most" numbering is missed on up to 150 squares is checked on every run too. Before it says "Unknown" there, the program has to cover the board evenly with fractions of pieces, keeping to your counts. It checks that cover, and it's proved that one that passes rules out every "at most" numbering (src/cover.stet).

## What's only tested

These things are tested on chosen and generated puzzles, but aren't proved:

- Reading the drawings, and refusing a mistake. Generated puzzles are written out in several layouts and read back.
- Printing the answer. The tests read back a proof with its working, a tiling with its key, and the list of placements with its sums, and check them against a separate model of the rules.
- That a numbering is found whenever there's one in the arithmetic that's tried. Each modulus has a puzzle that needs it. The solver is compared with plain elimination in every modulus, with a very large prime standing for fractions, and with trying all values in five small moduli. Its shortcut to whole numbers is compared with solving in fractions.
- That a puzzle whose every copy is needed gets the numbering that exact counts would, and when the line that says so is printed.
- Which numbering is printed when there are several. An "at most" one counts squares where it can, and is otherwise compared with all those whose numbers add up to 4 or less without their signs, on small puzzles.
- That an "at most" numbering has no common factor, that each counted piece reaches its limit unless that's an "up to" piece's 0, and that the numbers stay within 50 on every one of the rectangles above.
- That the hunt comes to an answer on up to 150 squares, what it finds on larger boards, and that it gives up when its work is spent. Its times were measured by hand.
- That the search keeps to its limits on steps and work, reports the steps that it took, and finds a tiling if there's one and it has enough steps. This is compared with trying everything, and tried on boards that were cut into their pieces.
- That a step of the search stays quick on a huge board, unless it lays a counted piece's last copy, and that a square that no piece reaches is found quickly.
- That large pieces, many pieces and a few counted ones are answered within a minute. The scripts in test/ time that, and slow/random_search_limits.py, which `stet test` doesn't run, tries more of them.
- The options, the exit codes, and that the answers on this page are the ones that are printed.

`stet prove --thorough` checks the proofs, and `stet test --thorough --scripts` runs the tests. To test another puzzle's whole output, add a file to src/cases/.
