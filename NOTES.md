# Notes

## Open questions
- **Is the supply of a piece limited?** SPEC.md doesn't say. A piece may be used any number of times, unless the puzzle gives a count. A count means exactly that many copies, and not "at most". A counted piece may cover a fixed number other than zero, since the copies then still add up to a known total.
- **Which moduli are "small primes"?** The primes up to 32 are tried, and so are their powers, since some classic proofs (T tetrominoes on a 10 by 10 board) only work modulo 8. A proof that just counts squares uses whatever modulus the pieces' sizes give.
- **Is a search that runs out of possibilities a proof?** It isn't one that readers can check, so the answer is "unknown", as SPEC.md says. The text adds that the search finished and found nothing.
- **Should the solver give up after a while?** SPEC.md only bounds the search. The solver always finishes its work, to keep rule 5, and that can take minutes with a large, scattered piece. A bound would answer "unknown" for some puzzles that have a proof.
- **Is "the counted pieces alone are larger than the board" a proof?** It isn't always a numbering of the kind that SPEC.md describes. So five counted dots on four squares are "unknown" if an uncounted dot is supplied too. Readers could check it, but it would be a second kind of proof.
- **Is an indented comment inside a drawing an empty row?** It's skipped, so that a drawing can be annotated. An author who draws gaps with spaces, and leaves a row with only a comment, gets a board without that row. Refusing such lines would prevent that.

## Rules that must always hold
1. If I'm told that my board can't be tiled, it really can't.
2. A printed numbering holds for every legal placement, with every turn and flip that I allowed.
3. A printed tiling covers each square exactly once, with my pieces, moved only as I allowed and in the numbers that I gave.
4. If neither a proof nor a tiling is found, I'm told that the answer is unknown.
5. If a numbering exists, in fractions or in one of the moduli tried, I get a proof.
6. The puzzle that's answered is the one that I drew. A mistake in my file is reported, and never guessed at.

## Other rules
- A proof that counts squares comes first, then one in which every piece covers zero, and only then one that relies on the counts.
- Between an exact numbering and the one with the smallest modulus, the one with fewer different numbers is printed. A tie goes to the exact one.
- A proof that counts squares numbers each of them 1. Any other exact numbering's sign is chosen so that the board totals more than the pieces.
- Two placements of a piece that cover the same squares are counted and listed as one.
- Rows and columns are counted from the board's topmost and leftmost squares, whatever margin it was drawn with.
- A line ends with LF or CR LF. Any other line break inside a line, such as a lone carriage return, a form feed or U+2028, is a mistake, even in a comment.
- A line with only a comment is skipped. It doesn't end a drawing, and it isn't an empty row.
- A board or a piece may be in separate parts. In a tiling, the copies of such a piece are numbered, as in `A/2`.
- A tiling marks pieces by their initials, or by numbers if two have the same initial.
- A piece's name is unique, is made of ASCII letters, digits, `-` and `_`, and can't look like an option.
