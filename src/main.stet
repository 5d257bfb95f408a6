// wont-tile [--placements] [--steps N] [FILE]
//
// Reads a puzzle from the named file, or from standard input, and prints a proof that it
// can't be tiled, or a tiling, or that neither was found.
import cli
import io
import system
import ./answer
import ./puzzle { Puzzle }
import ./reader
import ./report
import ./search { Limit }

// Explains why a board can't be covered by the given pieces.
//
// FILE has a line 'board' and a line 'piece NAME' for each piece, each followed by a drawing with
// '#' for a square and '.' for a gap. After a name, 'x3' asks for exactly three copies, 'x<=3'
// allows up to three, 'no-flips' forbids flipping the piece, and 'fixed' forbids turning it too.
data Options {
  file: cli.FileOrDash?,  // the puzzle, which is otherwise read from standard input
  placements: Bool,       // also list every placement, with its sum if there's a proof
  steps: Steps?,          // let the search for a tiling lay N pieces, in place of up to a million
}

type Steps = Int where it >= 0

Options is cli.Cli { file as "FILE", steps as "--steps N" }

table Exit    | code: u8 {
  answered    | 0
  unknown     | 1
  bad_input   | 2
  lost_output | 3
}

type BadInput { message: Text }

fn read_puzzle(file: cli.FileOrDash?) -> Puzzle {
  bytes = io.reader_or_stdin(file?.path()).read_all() catch e { fail BadInput { message: "{e}" } }
  text = bytes.utf8() else fail BadInput { message: "the puzzle isn't UTF-8 text" }
  reader.read(text) catch mistake { fail BadInput { message: mistake.message() } }
}

fn report_error(exit: Exit, message: Str) -> u8 {
  io.report(exit.code, "wont-tile: {system.unquoted_line(message)}")
}

fn main() -> u8 {
  options = cli.read<Options>("wont-tile") catch e { return cli.report(e) }
  puzzle = read_puzzle(options.file) catch e { return report_error(:bad_input, e.message) }
  limit = if options.steps is some(steps) { Limit { steps } } else { search.default_limit }
  solved = answer.solve(puzzle, limit)
  var output = report.explain(puzzle, solved)
  if options.placements { output.add(report.list_placements(puzzle, solved)) }
  io.with_stdout(add => add(output)) catch e {
    return report_error(:lost_output, "the output is incomplete: {e}")
  }

  if solved is :unknown(_, _) { Exit.unknown.code } else { Exit.answered.code }
}
