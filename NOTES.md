# Notes

## Rules that must always hold
1. If I'm told that my board can't be tiled, it really can't, whichever kind of proof I'm shown, and however few copies of an "up to" piece are used.
2. A printed numbering holds for every legal placement, with every turn and flip that I allowed. In an "at most" proof, that means that none covers more than its piece's printed limit, and that the board totals more than the pieces could.
3. A printed tiling covers each square exactly once, with my pieces, moved only as I allowed. It meets each exact count, and never uses more copies of a piece than I have.
4. If neither a proof nor a tiling is found, I'm told that the answer is unknown.
5. If a numbering exists, in fractions or in one of the moduli tried, I get a proof, however long that takes. If my board has at most 150 squares, the same goes for an "at most" numbering.
6. The puzzle that's answered is the one that I drew. A mistake in my file is reported, and never guessed at.

## Other rules
- A proof that counts squares comes first, then one in which every piece covers zero, then one that relies on the exact counts, and then one that needs every copy. Any other that relies on an "up to" count is an "at most" proof, even if it only counts squares.
- Only a proof that needs every copy has the line "Every copy is needed". Its number has commas from 1,000 up, as in "1,200 squares".
- Between an exact numbering and the one with the smallest modulus, the one with fewer different numbers is printed. A tie goes to the exact one.
- An exact or modular proof that counts squares numbers each of them 1, and uses whatever modulus the pieces' sizes give. Any other exact numbering's sign is chosen so that the board totals more than the pieces.
- An "at most" numbering has whole numbers and no modulus. A tie between two of them goes the same way on every run.
- A search that runs out of possibilities isn't a proof. Without a numbering the answer is "unknown", and the text adds that the search finished.
- Two placements of a piece that cover the same squares are counted as one.
- Rows and columns are counted from the board's topmost and leftmost squares, whatever margin it was drawn with.
- A line ends with LF or CR LF. Any other line break inside a line, such as a lone carriage return, a form feed or U+2028, is a mistake, even in a comment.
- A board or a piece may be in separate parts. In a tiling, the copies of such a piece are numbered, as in `A/2`.
- A tiling marks pieces by their initials, or by numbers if two have the same initial.
- A mistake in a count that begins with `x<`, such as `x<3`, has a message of its own, which shows `x<=`.
- A piece's name is unique, is made of ASCII letters, digits, `-` and `_`, and can't look like an option.
