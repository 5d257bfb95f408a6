import random
import tasks
import ./generated { SmallPuzzle }
import ./helpers { exact_or_modular }
import ./model
import ./puzzle { Piece }
import ./reader
import ./samples { rectangle, tetrominoes }

fn find(puzzle: Puzzle) -> Numbering? { exact_or_modular(puzzle, placements.distinct(puzzle)) }

// Returns a valid numbering's modulus, or 0 if it's exact, and the different weights that it uses.
fn summary(text: Str) -> (Int, Text)? {
  puzzle = reader.read(text)
  numbering = try find(puzzle)
  expect numbering.check(puzzle)
  weights = Set.of(numbering.weights.values()).map(weight => "{weight}").sorted()
  (numbering.modulus() else 0, weights.join(" "))
}

const domino = "piece domino\n##"

expect summary(rectangle(8, 8) + domino) is none
expect summary(rectangle(1, 3) + "piece dot\n#") is none

test "the wrong area is shown by counting squares" {
  expect summary(rectangle(7, 7) + "piece six\n######") == (6, "1")
  expect summary(rectangle(8, 8) + "piece domino x31\n##") == (0, "1")
  expect summary(rectangle(8, 8) + "piece domino x9223372036854775807\n##") == (0, "1")
}

test "a chessboard without opposite corners gets its own colors" {
  board = "board\n.#######\n" + "########\n".repeat(6) + "#######.\n"
  expect summary(board + domino) == (0, "-1 1")
}

test "the classic proofs are found" {
  expect summary(rectangle(10, 10) + "piece I\n####") == (2, "0 1")
  expect summary(rectangle(10, 10) + "piece T\n###\n.#.")?.0 == 8
  expect summary(rectangle(10, 10) + "piece L\n###\n#..")?.0 == 4
  expect summary(rectangle(4, 5) + tetrominoes) == (2, "0 1")
}

test "a square that no piece reaches is singled out" {
  expect summary("board\n####.#.#\n" + domino) == (0, "0 1")
}

test "singling out a square gives the numbering that the equations would" (small: SmallPuzzle) {
  puzzle = small.puzzle()
  listed = placements.distinct(puzzle)
  if by_unreached_square(puzzle, listed) is some(numbering) {
    expect by_equations(puzzle, listed, squares_only(puzzle)) == numbering
  }
}

// Fails if it takes much more work than going through the placements.
fn find_quickly(puzzle: Puzzle) -> Numbering? {
  listed = placements.distinct(puzzle)
  tasks.isolated(
    limits: tasks.Limits { cpu: :total(1s), memory: 1 << 28 },
    () => exact_or_modular(puzzle, listed),
  )
}

const blob = """
  ......#........
  ......#........
  ....####.######
  ...#####.#####.
  ...###########.
  ############.##
  ..###########..
  .....########..
  .....##.####...
  ....##...###...
  .........##....
  ..........#....
  """

test "a large piece that can't reach the corners is ruled out quickly" {
  puzzle = reader.read(rectangle(40, 40) + "piece blob no-flips\n" + blob)
  expect find_quickly(puzzle)?.weights.get((0, 0)) == Integer.from_int(1)
}

test "whatever the pieces, a square that's out of their reach gives a quick proof" (
  seed: u32,
  is_above: Bool,
  is_counted: Bool,
) {
  // The two sizes have no common factor, so counting squares doesn't settle it.
  var rng = random.new(seed), pieces = ""
  for size in [11, 12] {
    var cells = List.filled_by(144, at => if at < size { "#" } else { "." })
    rng.shuffle(edit cells)
    pieces.add("piece p{size} no-flips\n{cells.chunks(12).map(row => row.join("")).join("\n")}\n")
  }

  if is_counted { pieces.add("piece wide x1\n#{".".repeat(20)}#\n") }
  (block, gap) = (("#".repeat(22) + "\n").repeat(22), ".\n".repeat(22))
  board = if is_above { "#\n" + gap + block } else { block + gap + "#\n" }
  puzzle = reader.read("board\n" + board + pieces)
  numbering = find_quickly(puzzle) else panic("there's a proof")
  expect numbering.check(puzzle)
  expect numbering.weights.values().count(weight => not weight.is_zero()) == 1
}

test "the Z pentomino on 9 rows of 5 needs a modulus of 25" {
  expect summary(rectangle(9, 5) + "piece Z\n..#\n###\n#..")?.0 == 25
}

// Returns a puzzle whose smallest modulus is `power`, and that has no exact numbering. The bar and
// the broken bar force all weights to be equal, and `power` of them to be zero. The last piece fits
// nowhere, and only stops the areas from having a common factor.
fn needing(power: Int) -> Text {
  prime = List.filled_by(power, n => n + 2).first_where(n => power % n == 0) else panic("a factor")
  rectangle(1, 2 * power + power / prime)
    + "piece bar\n{"#".repeat(power)}\n"
    + "piece broken\n{"#".repeat(power - 1)}.#\n"
    + "piece tall\n{"#".repeat(power)}\n#\n"
}

test "each modulus is tried, when no smaller one will do" {
  modulus = each(model.moduli)
  expect summary(needing(modulus))?.0 == modulus
}

test "each modulus is tried with the counts too" {
  // Without its count, the dot would make every weight zero.
  modulus = each(model.moduli)
  expect summary(needing(modulus) + "piece dot x{modulus}\n#")?.0 == modulus
}

test "fractions are tried with the counts, when no modulus will do" {
  // Every modulus divides this count, and the domino fits nowhere.
  expect summary("board\n#\npiece dot\n#\npiece domino x144403552893600\n##")?.0 == 0
}

// Checks that there's a valid numbering just when the model says so, and that a modulus that was
// solved for without counts is the smallest.
fn compare_with_model(drawn: Puzzle) {
  // Failing any other numbering, "up to" counts act as exact ones if every copy is needed.
  puzzle = if model.needs_every_copy(drawn) and not has_any_numbering(drawn) {
    model.replacing_up_to(drawn, copies => :exactly(copies))
  } else {
    drawn
  }

  numbering = find(drawn) else {
    for modulus in model.moduli + [model.huge_prime] {
      expect not model.has_numbering(puzzle, modulus)
    }

    return
  }

  expect numbering.check(drawn)
  expect model.has_numbering(puzzle, numbering.modulus() else model.huge_prime)
  if by_area_remainder(puzzle) is none and puzzle.pieces.all(piece => model.required(piece) == 0) {
    smaller = model.moduli.filter(modulus => modulus < (numbering.modulus() else 0))
    expect not smaller.any(modulus => model.has_numbering(puzzle, modulus))
  }
}

test "a numbering is valid, and is found whenever elimination says there's one" (
  small: SmallPuzzle,
) {
  compare_with_model(small.puzzle())
}

test "elimination agrees about a numbering that needs every copy" {
  pieces = "piece A x<=2 no-flips\n#.#\npiece B x<=3 no-flips\n#\n#"
  puzzle = reader.read("board\n#.##\n####\n###.\n" + pieces)
  expect find(puzzle)?.relies_on_every_copy(puzzle) == true
  compare_with_model(puzzle)
}

test "elimination agrees about each pentomino, on boards whose area is right" {
  (rows, columns) = each((3, 5), (5, 5), (6, 5), (7, 5), (9, 5))
  drawing = each(samples.pentominoes)
  compare_with_model(reader.read(rectangle(rows, columns) + "piece P\n{drawing}"))
}

fn has_any_numbering(puzzle: Puzzle) -> Bool {
  (model.moduli + [model.huge_prime]).any(modulus => model.has_numbering(puzzle, modulus))
}

// Says whether no copies of the pieces have the board's area, even if some may be taken away.
fn has_wrong_area(puzzle: Puzzle) -> Bool {
  rest = puzzle.board.size - puzzle.pieces.sum(piece => piece.shape.size * model.required(piece))
  sizes = puzzle.pieces.filter(piece => model.required(piece) == 0).map(piece => piece.shape.size)
  if sizes.is_empty() { return rest != 0 }
  model.moduli.any(modulus => sizes.all(size => size % modulus == 0) and rest % modulus != 0)
}

test "counting squares comes first, then pieces that cover zero, and then the counts" (
  small: SmallPuzzle,
) {
  puzzle = small.puzzle()
  numbering = find(puzzle) else return
  uncounted = Puzzle {
    ..puzzle,
    pieces: puzzle.pieces.map(piece => Piece { ..piece, supply: :unlimited }),
  }

  if has_wrong_area(puzzle) {
    expect numbering.weights.values().all(weight => weight.to_int() == 1)
  } else {
    expect numbering.shares.all(share => share.is_zero()) == has_any_numbering(uncounted)
    expect not numbering.excess(puzzle).negative
  }
}

test "a count isn't relied on if every piece can cover zero" {
  puzzle = reader.read("board\n###\n.#.\npiece domino x2\n##")
  expect find(puzzle)?.shares == [Integer.from_int(0)]
}

test "an exact numbering gives way only to one with fewer different numbers" {
  // An exact numbering exists for the bar, but the solver's has three different numbers.
  bars = rectangle(10, 10) + "piece I\n####"
  expect model.has_numbering(reader.read(bars), model.huge_prime)
  expect summary(bars) == (2, "0 1")

  // Modulo 3, this one has two different numbers too.
  tee = "board\n###\n.#.\n" + domino
  expect model.has_numbering(reader.read(tee), 3)
  expect summary(tee) == (0, "-1 1")
}

test "the board totals more than the pieces, whichever color it has more of" {
  puzzle = reader.read("board\n" + each("###\n.#.\n", ".#.\n###\n", "#.\n##\n#.\n") + domino)
  expect find(puzzle)?.excess(puzzle) == Integer.from_int(2)
}

test "squares are counted as 1 each, even if the pieces have more of them" {
  expect summary(rectangle(1, 4) + "piece domino x3\n##") == (0, "1")
}

// An "up to" count acts as no count, or failing that as an exact one if every copy is needed.
fn expected_with_up_to(puzzle: Puzzle) -> Numbering? {
  uncounted = find(model.replacing_up_to(puzzle, _ => :unlimited))
  if uncounted is not none or not model.needs_every_copy(puzzle) { return uncounted }
  find(model.replacing_up_to(puzzle, copies => :exactly(copies)))
}

test "an 'up to' count gets the numbering that no count would, or an exact one" (
  small: SmallPuzzle,
) {
  expect find(small.puzzle()) == expected_with_up_to(small.puzzle())
}

test "a box of pieces relies on its 'up to' counts just when it has to and may" {
  puzzle = generated.box_puzzle(each(0..300))
  expect find(puzzle) == expected_with_up_to(puzzle)
}
