// wont-tile [FILE]
//
// Reads a puzzle from the named file, or from standard input, and describes it.
import cli
import io
import system
import ./puzzle { Puzzle }
import ./reader

// Explains why a board can't be covered by the given pieces.
data Options { file: cli.FileOrDash? }

Options is cli.Cli { file as "FILE" }

table Exit    | code: u8 {
  answered    | 0
  bad_input   | 2
  lost_output | 3
}

type BadInput { message: Text }

fn read_puzzle(file: cli.FileOrDash?) -> Puzzle {
  bytes = io.reader_or_stdin(file?.path()).read_all() catch e { fail BadInput { message: "{e}" } }
  text = bytes.utf8() else fail BadInput { message: "the puzzle isn't UTF-8 text" }
  reader.read(text) catch mistake { fail BadInput { message: mistake.message() } }
}

fn report_error(exit: Exit, message: Str) -> u8 {
  io.report(exit.code, "wont-tile: {system.unquoted_line(message)}")
}

fn main() -> u8 {
  options = cli.read<Options>("wont-tile") catch e { return cli.report(e) }
  puzzle = read_puzzle(options.file) catch e { return report_error(:bad_input, e.message) }
  output = "The board has {puzzle.board.size.with_noun("square", "squares")}.\n"
  io.with_stdout(add => add(output)) catch e {
    return report_error(:lost_output, "the output is incomplete: {e}")
  }

  Exit.answered.code
}
