// These tests run the real main on a simulated machine.
import server/scenarios { CommandResult, run_command, start_command, write_file }
import ./samples { rectangle }

const strip = "board\n###\npiece domino\n##\n"

fn with_tool(scene: fn()) {
  scenarios.run(main, autostart: false, files: [("strip", strip)], scene)
}

fn refused(message: Str) -> CommandResult {
  CommandResult { exit_code: 2, stderr: "wont-tile: {message}\n" }
}

// Each file in cases/ is one run. It has a comment that says what it shows, then `$ wont-tile` with
// any options, the puzzle, a line such as `=> exit 0`, and all that's printed.
const cases = embed "cases/"

data Case { options: Str, input: Str, expected: CommandResult }

fn read_case(file: [u8]) -> Case? {
  (_, command) = (try file.utf8()).cut_text("\n$ wont-tile")
  (options, rest) = (try command).cut('\n')
  (input, ending) = (try rest).cut_text("=> exit ")
  (code, stdout) = (try ending).cut('\n')
  expected = CommandResult { exit_code: try code.to_int(), stdout: try stdout }
  Case { options: options.trim(), input, expected }
}

test "each case prints just what its file shows" with scenarios {
  name = each(cases.map(entry => entry.0))
  (_, file) = cases.first_where(entry => entry.0 == name) else panic("it's one of the cases")
  case = read_case(file) else panic("{name} isn't laid out as a case")
  with_tool(() => {
    expect run_command(case.options, input: case.input) == case.expected
  })
}

test "the puzzle comes from a file or from standard input" with scenarios {
  with_tool(() => {
    from_file = run_command("strip")
    expect from_file.exit_code == 0 and from_file.stdout.starts_with("Impossible.")
    expect run_command("", input: strip) == from_file
    expect run_command("-", input: strip) == from_file
  })
}

test "a file may have CR LF, comments and a margin, which rows and columns don't count"
    with scenarios {
  text = "// Five in a row.\nboard\n.\n  ##### // With a margin.\n\npiece bar fixed\n###\n"
  with_tool(() => {
    write_file("strip.txt", text.replace("\n", "\r\n"))
    expect run_command("--placements strip.txt") == CommandResult {
      stdout: """
        Impossible. Number the squares like this:

          1 1 1 1 1

        Wherever a piece lies, add up the numbers under it modulo 3:
          bar (any number, may not be turned or flipped) covers 0 in all 3 placements.

        So the pieces of any tiling would total 0 modulo 3.
        But the board totals 5, which is 2 modulo 3.

        Every placement, as (row,column) from 1 at the top left:
          bar (1,1) (1,2) (1,3): 1 + 1 + 1 = 3, which is 0 modulo 3
          bar (1,2) (1,3) (1,4): 1 + 1 + 1 = 3, which is 0 modulo 3
          bar (1,3) (1,4) (1,5): 1 + 1 + 1 = 3, which is 0 modulo 3

        """,
    }
  })
}

test "bad input is reported, with exit code 2" with scenarios {
  with_tool(() => {
    expect run_command("x") == refused("\"x\": no such file or folder")
    expect run_command("", input: "") == refused("there's no 'board' heading")
    expect run_command("", input: "board\n#") == refused("there's no 'piece' heading")
    expect run_command("", input: strip + "board\n#") == refused("line 5: there's already a board")
    expect run_command("", input: "board\n####\n\npiece x2\n##\n")
      == refused("line 4: a piece's name has to come before its options")
    expect run_command("strip --steps -1") == refused("--steps must be at least 0 (see --help)")
    write_file("binary", [u8(0xff)])
    expect run_command("binary") == refused("the puzzle isn't UTF-8 text")
  })
}

fn unknown(search: Str) -> CommandResult {
  CommandResult {
    exit_code: 1,
    stdout: """
      Unknown. Neither a proof nor a tiling was found.

      No numbering was found in fractions, or modulo a prime or a power of one up to 32.
      No "at most" numbering was found either.
      {search}

      """,
  }
}

test "an unknown answer says after how many steps the search stopped, and exits with 1"
    with scenarios {
  with_tool(() => {
    expect run_command("--steps 1", input: rectangle(2, 2) + "piece domino\n##")
      == unknown("The search stopped after 1 step. To go on longer, raise --steps.")
    expect run_command("--steps 2", input: rectangle(2, 3) + "piece domino\n##")
      == unknown("The search stopped after 2 steps. To go on longer, raise --steps.")
  })
}

test "a mistake in an 'up to' count gives its line" with scenarios {
  with_tool(() => {
    expect run_command("", input: "board\n####\n\npiece domino x2 x<=3\n##\n")
      == refused("line 4: a piece takes at most one count, and one of 'no-flips' and 'fixed'")
    expect run_command("", input: "board\n####\n\npiece domino\n##\n\npiece dot x<=0\n#\n")
      == refused(
        "line 7: an 'up to' count is 'x<=' and a whole number from 1 to 2^63 - 1, as in 'x<=2'"
      )
  })
}

test "--placements lists each one after the answer" with scenarios {
  heading = "\nEvery placement, as (row,column) from 1 at the top left:\n"
  with_tool(() => {
    expect run_command("strip --placements").stdout
      == run_command("strip").stdout
        + heading
        + "  domino (1,1) (1,2): 1 + 1 = 2, which is 0 modulo 2\n"
        + "  domino (1,2) (1,3): 1 + 1 = 2, which is 0 modulo 2\n"
    expect run_command("--placements", input: rectangle(2, 1) + "piece domino\n##").stdout
      .ends_with("marked d\n{heading}  domino (1,1) (2,1)\n")
    gave_up = run_command("--placements --steps 0", input: rectangle(2, 1) + "piece domino\n##")
    expect gave_up.exit_code == 1
    expect gave_up.stdout.ends_with("raise --steps.\n{heading}  domino (1,1) (2,1)\n")
  })
}

test "a reader that goes away ends the tool with 141" with scenarios {
  with_tool(() => {
    process = start_command("strip")
    process.close_output()
    expect process.wait_for_exit(1m) == 141
  })
}
