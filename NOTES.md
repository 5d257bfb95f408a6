# Notes

## Open questions
- May the solver ever give up? Rule 5 says no, so it outranks the aim of half a minute where they clash. That's on jigsaws of more than about 60 by 60 that don't fit, and on large `fixed` pieces that fit but that the short first search doesn't tile, as with `--steps 0`.

## Rules that must always hold
1. If I'm told that my board can't be tiled, it really can't, whichever kind of proof I'm shown, and however few copies of an "up to" piece are used.
2. A printed numbering holds for every legal placement, with every turn and flip that I allowed.
3. A printed tiling covers each square exactly once, with my pieces, moved only as I allowed and in the numbers that I gave.
4. If neither a proof nor a tiling is found, I'm told that the answer is unknown.
5. If a numbering exists, in fractions or in one of the moduli tried, I get a proof.
6. The puzzle that's answered is the one that I drew. A mistake in my file is reported, and never guessed at.
7. In an "at most" proof, no legal placement, with every turn and flip that I allowed, covers more than its piece's printed limit, and the board totals more than the pieces could.
8. If my board has at most 150 squares and an "at most" numbering exists, I get a proof.
9. A printed tiling never uses more copies of a piece than I have.
10. A puzzle that's proved or tiled within ten seconds still is after a change, and about as quickly.

## Other rules
- `x3` means exactly three copies, `x<=3` means none to three, and no count means any number. A piece takes one count at most.
- In an exact or modular numbering, only a piece with an exact count may cover a fixed number other than zero. An "up to" piece covers zero, since a tiling may leave copies out.
- The exception is where every copy is needed: every piece has a count, and all the copies have exactly as many squares as the board. If there's no other exact or modular numbering, the puzzle gets the one that exact counts would. Just these proofs have the line "Every copy is needed", whose number has commas from 1,000 up.
- A proof doesn't go through an "up to" piece's counts one by one.
- The moduli are the primes up to 32 and their powers. A proof that just counts squares uses whatever modulus the pieces' sizes give.
- The solver for exact and modular numberings has no bound.
- Without `--steps`, the search stops after a million steps or a fixed amount of work, whichever comes first, and at the same step on every run. "Unknown" gives the steps that were taken. A `--steps` that's given is honored in full, however long that takes.
- A search that runs out of possibilities isn't a proof. Without a numbering the answer is "unknown", and the text adds that the search finished.
- An "at most" numbering has whole numbers with no common factor, and no modulus. A piece with no count covers at most 0. A counted piece's limit is the most that any of its placements covers, but an "up to" piece's is never below 0, which is what an unused copy covers. The board's *lead* is how much more it totals than the counts times their limits.
- An "at most" proof is only given where there's no other numbering and the search found no tiling, whatever `--steps` is.
- An "at most" proof numbers every square 1 if the whole supply is smaller than the board, and -1 if the exactly counted pieces alone are larger, on a board of any size. "Up to" pieces may be larger than the board.
- Otherwise, on up to 150 squares, the "at most" numbering is the one whose numbers, added up without their signs and divided by the lead, come to the least. A tie goes the same way on every run.
- If that one has a number beyond 20, either side of zero, one with smaller numbers is tried for and printed instead. On a rectangle up to 10 by 10 with one tromino, tetromino or pentomino, no number goes beyond 50.
- On a larger board, any "at most" numbering will do, the smaller the better. The hunt may give up, after an amount of work that's the same on every run, and adds no more than about ten seconds. "Unknown" says whether it gave up.
- A proof that counts squares comes first, then one in which every piece covers zero, then one that relies on the exact counts, and then one that needs every copy. Any other that relies on an "up to" count is an "at most" proof, even if it only counts squares.
- Between an exact numbering and the one with the smallest modulus, the one with fewer different numbers is printed. A tie goes to the exact one.
- An exact or modular proof that counts squares numbers each of them 1. Any other exact numbering's sign is chosen so that the board totals more than the pieces.
- Two placements of a piece that cover the same squares are counted and listed as one.
- Rows and columns are counted from the board's topmost and leftmost squares, whatever margin it was drawn with.
- A line ends with LF or CR LF. Any other line break inside a line, such as a lone carriage return, a form feed or U+2028, is a mistake, even in a comment.
- A line with only a comment is skipped, however it's indented. It doesn't end a drawing, and it isn't an empty row.
- A board or a piece may be in separate parts. In a tiling, the copies of such a piece are numbered, as in `A/2`.
- A tiling marks pieces by their initials, or by numbers if two have the same initial.
- A mistake in a count that begins with `x<`, such as `x<3`, has a message of its own, which shows `x<=`.
- A piece's name is unique, is made of ASCII letters, digits, `-` and `_`, and can't look like an option.
