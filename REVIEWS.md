# Reviews

## 2027-01-09, after "up to" counts (bc1f0e1)

I found no wrong answer and no panic. There's one bug, which is about speed.

### Bug: a few counted pieces make the search take minutes on a large board

    python3 -c 'print("board\n" + ("#"*301 + "\n")*301 + "piece O\n##\n##\npiece dot x<=5\n#")' > puzzle.txt
    ./wont-tile puzzle.txt

- **Right answer:** the "at most" proof, in seconds. `--steps 0` prints it in 0.8 s, and a million steps with uncounted T tetrominoes on 302 by 300 take 6 s in all. It's the ticket's own kind of puzzle, on a tenth of the 1,000 by 1,000 board that README.md offers.
- **What it did:** it was silent for 192 s, and then printed that same proof. 151 by 151 took 56 s, and 101 by 101 about 20 s.
- README.md admits this case. It's older than "up to" counts, since the build before them takes as long with `x5`.

### For the owner to decide

These keep to the rules as they're written, but could hurt a user.

1. **An "up to" count can lose a proof, even where every copy is needed.** examples/tetrominoes.txt with `x<=1` for each `x1` is "Unknown". Its 20 squares take the whole box, so the proof for `x1` would do. The 35 hexominoes on 14 by 15 go the same way. So does the open question in NOTES.md, L tetrominoes with `x<=1` single squares on 5 by 6. In each case she's back to running the counts one by one.
2. **Many counted pieces can take minutes on up to 150 squares.** The 369 octominoes, each `x1`, and an uncounted single square take four minutes on 12 by 12, to print -1 on every square. On 12 by 13, where the numbering needn't be the plainest, they take 1.3 s. The 108 heptominoes take 22 to 26 s, where README.md says up to 20.
3. **An easy tiling can be "Unknown".** Take 14 by 14 without two opposite corners, with dominoes and `x2` single squares. It's still unknown after 100 million steps, though `x<=2` is tiled at once, with both single squares.
4. **A supply that's too small is slower to prove than README.md suggests.** It gives five seconds for each million squares. The 12 pentominoes, each `x<=1`, take 38 s on 500 by 500, which is a quarter of a million.

### What I tried

A separate checker read back each numbering and tiling of the generated puzzles.

- 20,000 small random puzzles, with holes, scattered pieces, odd names, every option and counts up to 2^63 - 1. Each verdict agreed with trying everything, and the 6,473 without `x<=` gave the same bytes as the build before it.
- 1,500 random puzzles on boards up to 20 by 20, and chosen ones up to 201 by 201, with counts either side of what's enough.
- 583 "at most" numberings against a separate exact solver. Each was the plainest, or stood in for one that goes beyond 20.
- Every rectangle up to 10 by 10 with one tromino, tetromino or pentomino, in 69,258 runs with different options. No number went beyond 50.
- Whole boxes of pieces, from tetrominoes to octominoes, and boards up to 700 by 700, for their times.
- The 16 given cases, 23 odd or mistaken counts, odd line ends and bytes, a puzzle given twice, a link, a pipe, a closed output, and the program piped into itself.

## 2027-01-09, a second look, at large pieces and boards with holes (538a706)

I found no wrong answer and no panic. There are two bugs, both about speed. Times are with up to four runs at once, on four cores.

### Bug: a few large, ordinary pieces take minutes

A jigsaw of four connected pieces, cut from a 40 by 40 board:

    python3 -c 'print("board\n" + ("#"*40 + "\n")*40)
    for k in range(4):
      print(f"piece p{k} x1")
      for r in range(40): print("".join(".#"[2*(r > c//3 + 10) + (c > r//4 + 12) == k] for c in range(40)))' > jigsaw.txt

A 50 by 50 square, on a 100 by 100 board:

    python3 -c 'print("board\n" + ("#"*100 + "\n")*100 + "piece big\n" + ("#"*50 + "\n")*50)' > quarters.txt

- **Right answer:** a tiling with four pieces, in seconds. A plain search in Python finds each within six steps, in under 0.1 s. README.md warns of large *scattered* pieces and of hundreds of pieces, and these are neither.
- **What it did:** it was silent for five minutes on each (301 s and 310 s), and then printed a tiling. `--steps 0` doesn't help: quarters.txt still takes 224 s.
- Another four-piece jigsaw on 40 by 40, with ragged cuts, hadn't finished after nine minutes. 20 by 30 rectangles on 120 by 120 take 180 s, and the 21 squares of the perfect squared square on 112 by 112 take 64 s.
- Proofs are slow too: 25 by 40 rectangles on 100 by 90 take 91 s, for one modulo 2.

### Bug: with two dozen different pieces, the default search takes minutes on a modest board

This is the well-known puzzle of the squares from 1 to 24, whose areas add up to 70 by 70:

    python3 -c 'print("board\n" + ("#"*70 + "\n")*70 + "".join(f"piece s{k} x1\n" + ("#"*k + "\n")*k for k in range(1, 25)))' > squares.txt

- **Right answer:** "Unknown" is fair, but in seconds. `--steps 0` says it in 6 s, and a plain search in Python lays a million of these pieces in 4 s. README.md gives half a minute for 108 pieces, and minutes only "on a huge board".
- **What it did:** it was silent for 530 s, and then said "Unknown".
- A random jigsaw of 25 pieces on 20 by 20 took 117 s to say "Unknown", against 2 s with `--steps 0`. One of 30 pieces on 30 by 30 hadn't finished after nine minutes, against 12 s.
- It may be kin to the last review's bug, but these boards have only 400 to 4,900 squares, so try both after a fix.

### For the owner to decide

1. **Plain dominoes on a board with holes can be "Unknown", though there's a tiling.** Take 20 by 20 without the squares where 3 × row + column, counted from 0, is a multiple of 11. It's unknown by default, and tiled with `--steps 100000000`. Of 542 random boards that dominoes can tile, from 14 by 14 to 60 by 60 and some with up to four single squares, 158 were unknown. The spec allows that, but for dominoes there's a quick method that always finds the tiling.

### What I tried

- 2,000 random puzzles on boards from 5 by 5 to 13 by 13, with every option. A separate checker read back each numbering. For the 391 that were unknown or had an "at most" proof, separate elimination agreed that there's no numbering modulo 32, 27, 25, 7, 11, 13 or 31, or a very large prime standing for fractions.
- 800 domino boards with holes, against a matching algorithm. All 258 that can't be tiled got a correct proof, so the hunt on larger boards missed none.
- About 220 puzzles for their times: squared squares, partridge puzzles, jigsaws, Aztec diamonds, staircases, long bars, strips both ways round, and large pieces on up to 150 squares.
- Six puzzles without `x<=`, up to 1,000 by 1,000, against the build before "up to" counts. The bytes were the same, and the times about the same. Against the build before the hunt, the hunt added four seconds on 1,000 by 1,000.
- Pieces named `board`, `piece` or with digits, line breaks at the end of a line, UTF-16, 16 odd command lines, and closed input and output.

As the issue asked, I didn't go through what README.md calls proved.
