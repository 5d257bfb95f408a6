# Reviews

## 2027-01-09, after "up to" counts (bc1f0e1)

I found no wrong answer and no panic. There's one bug, which is about speed.

### Bug: a few counted pieces make the search take minutes on a large board

    python3 -c 'print("board\n" + ("#"*301 + "\n")*301 + "piece O\n##\n##\npiece dot x<=5\n#")' > puzzle.txt
    ./wont-tile puzzle.txt

- **Right answer:** the "at most" proof, in seconds. `--steps 0` prints it in 0.8 s, and a million steps with uncounted T tetrominoes on 302 by 300 take 6 s in all. It's the ticket's own kind of puzzle, on a tenth of the 1,000 by 1,000 board that README.md offers.
- **What it did:** it was silent for 192 s, and then printed that same proof. 151 by 151 took 56 s, and 101 by 101 about 20 s.
- README.md admits this case. It's older than "up to" counts, since the build before them takes as long with `x5`.

### For the owner to decide

These keep to the rules as they're written, but could hurt a user.

1. **An "up to" count can lose a proof, even where every copy is needed.** examples/tetrominoes.txt with `x<=1` for each `x1` is "Unknown". Its 20 squares take the whole box, so the proof for `x1` would do. The 35 hexominoes on 14 by 15 go the same way. So does the open question in NOTES.md, L tetrominoes with `x<=1` single squares on 5 by 6. In each case she's back to running the counts one by one.
2. **Many counted pieces can take minutes on up to 150 squares.** The 369 octominoes, each `x1`, and an uncounted single square take four minutes on 12 by 12, to print -1 on every square. On 12 by 13, where the numbering needn't be the plainest, they take 1.3 s. The 108 heptominoes take 22 to 26 s, where README.md says up to 20.
3. **An easy tiling can be "Unknown".** Take 14 by 14 without two opposite corners, with dominoes and `x2` single squares. It's still unknown after 100 million steps, though `x<=2` is tiled at once, with both single squares.
4. **A supply that's too small is slower to prove than README.md suggests.** It gives five seconds for each million squares. The 12 pentominoes, each `x<=1`, take 38 s on 500 by 500, which is a quarter of a million.

### What I tried

A separate checker read back each numbering and tiling of the generated puzzles.

- 20,000 small random puzzles, with holes, scattered pieces, odd names, every option and counts up to 2^63 - 1. Each verdict agreed with trying everything, and the 6,473 without `x<=` gave the same bytes as the build before it.
- 1,500 random puzzles on boards up to 20 by 20, and chosen ones up to 201 by 201, with counts either side of what's enough.
- 583 "at most" numberings against a separate exact solver. Each was the plainest, or stood in for one that goes beyond 20.
- Every rectangle up to 10 by 10 with one tromino, tetromino or pentomino, in 69,258 runs with different options. No number went beyond 50.
- Whole boxes of pieces, from tetrominoes to octominoes, and boards up to 700 by 700, for their times.
- The 16 given cases, 23 odd or mistaken counts, odd line ends and bytes, a puzzle given twice, a link, a pipe, a closed output, and the program piped into itself.
