// These tests run the real main on a simulated machine.
import server/scenarios { CommandResult, run_command, start_command, write_file }
import ./samples { rectangle, tetrominoes }

const strip = "board\n###\npiece domino\n##\n"

fn with_tool(scene: fn()) {
  scenarios.run(main, autostart: false, files: [("strip", strip)], scene)
}

fn refused(message: Str) -> CommandResult {
  CommandResult { exit_code: 2, stderr: "wont-tile: {message}\n" }
}

test "the puzzle comes from a file or from standard input" with scenarios {
  with_tool(() => {
    from_file = run_command("strip")
    expect from_file.exit_code == 0 and from_file.stdout.starts_with("Impossible.")
    expect run_command("", input: strip) == from_file
    expect run_command("-", input: strip) == from_file
  })
}

test "bad input is reported, with exit code 2" with scenarios {
  with_tool(() => {
    expect run_command("x") == refused("\"x\": no such file or folder")
    expect run_command("", input: "") == refused("there's no 'board' heading")
    expect run_command("", input: "board\n#") == refused("there's no 'piece' heading")
    expect run_command("", input: strip + "board\n#") == refused("line 5: there's already a board")
    expect run_command("strip --steps -1") == refused("--steps must be at least 0 (see --help)")
    write_file("binary", [u8(0xff)])
    expect run_command("binary") == refused("the puzzle isn't UTF-8 text")
  })
}

test "a proof in whole numbers" with scenarios {
  with_tool(() => {
    expect run_command("", input: "board\n###\n.#.\npiece domino\n##") == CommandResult {
      stdout: """
        Impossible. Number the squares like this:

           1 -1  1
              1

        Wherever a piece lies, add up the numbers under it:
          domino (any number, may be turned and flipped) covers 0 in all 3 placements.

        So the pieces of any tiling would total 0.
        But the board totals 2.

        """,
    }
  })
}

test "a proof with counts and a modulus" with scenarios {
  pieces = "piece bar x1 fixed\n###\npiece box x2 no-flips\n##\n##\npiece domino\n##"
  with_tool(() => {
    expect run_command("", input: rectangle(1, 4) + pieces) == CommandResult {
      stdout: """
        Impossible. Number the squares like this:

          1 1 1 1

        Wherever a piece lies, add up the numbers under it modulo 2:
          bar (exactly 1, may not be turned or flipped) covers 1 in all 2 placements.
          box (exactly 2, may be turned but not flipped) fits nowhere, so it may as well count as 0.
          domino (any number, may be turned and flipped) covers 0 in all 3 placements.

        So the pieces of any tiling would total 1 × 1 = 1 modulo 2.
        But the board totals 4, which is 0 modulo 2.

        """,
    }
  })
}

test "an 'at most' proof" with scenarios {
  input = "board\n###\n###\n###\n\npiece L\n##\n#.\n"
  with_tool(() => {
    expect run_command("", input: input) == CommandResult {
      stdout: """
        Impossible. Number the squares like this:

           2 -1  2
          -1 -1 -1
           2 -1  2

        Wherever a piece lies, add up the numbers under it:
          L (any number, may be turned and flipped) covers at most 0 in all 16 placements.

        So the pieces of any tiling would total at most 0.
        But the board totals 3.

        """,
    }
  })
}

test "an 'at most' proof on a board with a hole" with scenarios {
  input = "board\n#.###\n#####\n#####\n#####\n#####\n\npiece L\n##\n#.\n"
  with_tool(() => {
    expect run_command("", input: input) == CommandResult {
      stdout: """
        Impossible. Number the squares like this:

           2     2 -1  2
          -1 -1 -1 -1 -1
           2 -1  2 -1  2
          -1 -1 -1 -1 -1
           2 -1  2 -1  2

        Wherever a piece lies, add up the numbers under it:
          L (any number, may be turned and flipped) covers at most 0 in all 58 placements.

        So the pieces of any tiling would total at most 0.
        But the board totals 3.

        """,
    }
  })
}

test "an 'at most' proof needs no steps" with scenarios {
  input = "board\n#####\n#####\n#####\n#####\n#####\n\npiece Y\n####\n.#..\n"
  with_tool(() => {
    expect run_command("--steps 0", input: input) == CommandResult {
      stdout: """
        Impossible. Number the squares like this:

          11 -4 -4 -4 11
          -4  1  1  1 -4
          -4  1  1  1 -4
          -4  1  1  1 -4
          11 -4 -4 -4 11

        Wherever a piece lies, add up the numbers under it:
          Y (any number, may be turned and flipped) covers at most 0 in all 64 placements.

        So the pieces of any tiling would total at most 0.
        But the board totals 5.

        """,
    }
  })
}

test "an 'at most' proof lists each placement's own sum" with scenarios {
  input = "board\n###\n\npiece domino x2\n##\n\npiece dot\n#\n"
  with_tool(() => {
    expect run_command("--placements", input: input) == CommandResult {
      stdout: """
        Impossible. Number the squares like this:

          -1 -1 -1

        Wherever a piece lies, add up the numbers under it:
          domino (exactly 2, may be turned and flipped) covers at most -2 in all 2 placements.
          dot (any number, may be turned and flipped) covers at most 0 in all 3 placements.

        So the pieces of any tiling would total at most 2 × -2 = -4.
        But the board totals -3.

        Every placement, as (row,column) from 1 at the top left:
          domino (1,1) (1,2): -1 + -1 = -2
          domino (1,2) (1,3): -1 + -1 = -2
          dot (1,1): -1 = -1
          dot (1,2): -1 = -1
          dot (1,3): -1 = -1

        """,
    }
  })
}

test "counted pieces that are larger than the board get an 'at most' proof" with scenarios {
  input = "board\n##\n##\n\npiece peg x5\n#\n\npiece dot\n#\n\npiece bar\n###\n"
  with_tool(() => {
    expect run_command("", input: input) == CommandResult {
      stdout: """
        Impossible. Number the squares like this:

          -1 -1
          -1 -1

        Wherever a piece lies, add up the numbers under it:
          peg (exactly 5, may be turned and flipped) covers at most -1 in all 4 placements.
          dot (any number, may be turned and flipped) covers at most 0 in all 4 placements.
          bar (any number, may be turned and flipped) fits nowhere, so it may as well count as 0.

        So the pieces of any tiling would total at most 5 × -1 = -5.
        But the board totals -4.

        """,
    }
  })
}

test "a supply that's too small is shown by counting squares" with scenarios {
  input = rectangle(8, 8) + "\npiece T x<=15\n###\n.#.\n"
  with_tool(() => {
    expect run_command("", input: input) == CommandResult {
      stdout: """
        Impossible. Number the squares like this:

          1 1 1 1 1 1 1 1
          1 1 1 1 1 1 1 1
          1 1 1 1 1 1 1 1
          1 1 1 1 1 1 1 1
          1 1 1 1 1 1 1 1
          1 1 1 1 1 1 1 1
          1 1 1 1 1 1 1 1
          1 1 1 1 1 1 1 1

        Wherever a piece lies, add up the numbers under it:
          T (up to 15, may be turned and flipped) covers at most 4 in all 168 placements.

        So the pieces of any tiling would total at most 15 × 4 = 60.
        But the board totals 64.

        """,
    }
  })
}

test "exact counts that are too large are shown by counting squares" with scenarios {
  input = rectangle(3, 4) + "\npiece O x4\n##\n##\n\npiece dot\n#\n"
  with_tool(() => {
    expect run_command("", input: input) == CommandResult {
      stdout: """
        Impossible. Number the squares like this:

          -1 -1 -1 -1
          -1 -1 -1 -1
          -1 -1 -1 -1

        Wherever a piece lies, add up the numbers under it:
          O (exactly 4, may be turned and flipped) covers at most -4 in all 6 placements.
          dot (any number, may be turned and flipped) covers at most 0 in all 12 placements.

        So the pieces of any tiling would total at most 4 × -4 = -16.
        But the board totals -12.

        """,
    }
  })
}

test "a counted piece's limit is for the moves that it's allowed" with scenarios {
  input = "board\n####\n##.#\n##.#\n\npiece domino\n##\n\npiece upright x4 fixed\n#\n#\n"
  with_tool(() => {
    expect run_command("", input: input) == CommandResult {
      stdout: """
        Impossible. Number the squares like this:

           0  0  0  0
          -1 -1    -1
           0  0     0

        Wherever a piece lies, add up the numbers under it:
          domino (any number, may be turned and flipped) covers at most 0 in all 11 placements.
          upright (exactly 4, may not be turned or flipped) covers at most -1 in all 6 placements.

        So the pieces of any tiling would total at most 4 × -1 = -4.
        But the board totals -3.

        """,
    }
  })
}

test "an exact proof is preferred to an 'at most' one" with scenarios {
  input = "board\n.###\n####\n####\n###.\n\npiece domino\n##\n"
  with_tool(() => {
    expect run_command("", input: input) == CommandResult {
      stdout: """
        Impossible. Number the squares like this:

              1 -1  1
           1 -1  1 -1
          -1  1 -1  1
           1 -1  1

        Wherever a piece lies, add up the numbers under it:
          domino (any number, may be turned and flipped) covers 0 in all 20 placements.

        So the pieces of any tiling would total 0.
        But the board totals 2.

        """,
    }
  })
}

test "a tiling, with pieces that share an initial" with scenarios {
  with_tool(() => {
    expect run_command("", input: strip + "piece dot x1\n#") == CommandResult {
      stdout: """
        Possible. Here is a tiling:

          ┌───┬───────┐
          │ 2 │ 1   1 │
          └───┴───────┘

          domino: 1 copy, marked 1
          dot: 1 copy, marked 2

        """,
    }
  })
}

test "a tiling may use all of an 'up to' piece" with scenarios {
  input = "board\n#####\n##...\n\npiece O\n##\n##\n\npiece bar fixed x<=1\n###\n"
  with_tool(() => {
    expect run_command("", input: input) == CommandResult {
      stdout: """
        Possible. Here is a tiling:

          ┌───────┬───────────┐
          │ O   O │ b   b   b │
          │       ├───────────┘
          │ O   O │
          └───────┘

          O: 1 copy
          bar: 1 copy, marked b

        """,
    }
  })
}

test "a tiling may use none of an 'up to' piece" with scenarios {
  input = "board\n######\n######\n\npiece bar\n###\n\npiece L x<=1 no-flips\n##\n#.\n"
  with_tool(() => {
    expect run_command("", input: input) == CommandResult {
      stdout: """
        Possible. Here is a tiling:

          ┌───────────┬───────────┐
          │ b   b   b │ b   b   b │
          ├───────────┼───────────┤
          │ b   b   b │ b   b   b │
          └───────────┴───────────┘

          bar: 4 copies, marked b
          L: 0 copies

        """,
    }
  })
}

test "an 'up to' piece covers zero in an exact proof" with scenarios {
  input = "board\n.###\n####\n####\n###.\n\npiece domino x<=7\n##\n"
  with_tool(() => {
    expect run_command("", input: input) == CommandResult {
      stdout: """
        Impossible. Number the squares like this:

              1 -1  1
           1 -1  1 -1
          -1  1 -1  1
           1 -1  1

        Wherever a piece lies, add up the numbers under it:
          domino (up to 7, may be turned and flipped) covers 0 in all 20 placements.

        So the pieces of any tiling would total 0.
        But the board totals 2.

        """,
    }
  })
}

test "an 'up to' piece has its limit, and its term in the working" with scenarios {
  input = "board\n#####\n#####\n#####\n\npiece O\n##\n##\n\npiece dot x<=3\n#\n"
  with_tool(() => {
    expect run_command("", input: input) == CommandResult {
      stdout: """
        Impossible. Number the squares like this:

           1  1  1  1  1
           0 -2  0 -2  0
           1  1  1  1  1

        Wherever a piece lies, add up the numbers under it:
          O (any number, may be turned and flipped) covers at most 0 in all 8 placements.
          dot (up to 3, may be turned and flipped) covers at most 1 in all 15 placements.

        So the pieces of any tiling would total at most 3 × 1 = 3.
        But the board totals 6.

        """,
    }
  })
}

test "an 'up to' piece's placements are listed with their sums" with scenarios {
  input = "board\n#####\n#####\n\npiece bar\n###\n\npiece dot x<=1\n#\n"
  with_tool(() => {
    expect run_command("--placements", input: input) == CommandResult {
      stdout: """
        Impossible. Number the squares like this:

           1  1 -2  1  1
           1  1 -2  1  1

        Wherever a piece lies, add up the numbers under it:
          bar (any number, may be turned and flipped) covers at most 0 in all 6 placements.
          dot (up to 1, may be turned and flipped) covers at most 1 in all 10 placements.

        So the pieces of any tiling would total at most 1 × 1 = 1.
        But the board totals 4.

        Every placement, as (row,column) from 1 at the top left:
          bar (1,1) (1,2) (1,3): 1 + 1 + -2 = 0
          bar (1,2) (1,3) (1,4): 1 + -2 + 1 = 0
          bar (1,3) (1,4) (1,5): -2 + 1 + 1 = 0
          bar (2,1) (2,2) (2,3): 1 + 1 + -2 = 0
          bar (2,2) (2,3) (2,4): 1 + -2 + 1 = 0
          bar (2,3) (2,4) (2,5): -2 + 1 + 1 = 0
          dot (1,1): 1 = 1
          dot (1,2): 1 = 1
          dot (1,3): -2 = -2
          dot (1,4): 1 = 1
          dot (1,5): 1 = 1
          dot (2,1): 1 = 1
          dot (2,2): 1 = 1
          dot (2,3): -2 = -2
          dot (2,4): 1 = 1
          dot (2,5): 1 = 1

        """,
    }
  })
}

test "a proof may rely on 'up to' counts if every copy is needed" with scenarios {
  input = rectangle(4, 5) + tetrominoes.replace("x1", "x<=1")
  with_tool(() => {
    expect run_command("", input: input) == CommandResult {
      stdout: """
        Impossible. Number the squares like this:

          0 1 0 1 0
          1 0 1 0 1
          0 1 0 1 0
          1 0 1 0 1

        Wherever a piece lies, add up the numbers under it modulo 2:
          I (up to 1, may be turned and flipped) covers 0 in all 13 placements.
          O (up to 1, may be turned and flipped) covers 0 in all 12 placements.
          T (up to 1, may be turned and flipped) covers 1 in all 34 placements.
          S (up to 1, may be turned and flipped) covers 0 in all 34 placements.
          L (up to 1, may be turned and flipped) covers 0 in all 68 placements.

        Every copy is needed, since the pieces and the board both have 20 squares.
        So the pieces of any tiling would total 1 × 1 = 1 modulo 2.
        But the board totals 10, which is 0 modulo 2.

        """,
    }
  })
}

test "every copy may be needed with both kinds of count" with scenarios {
  input = "board\n###.#.#\n"
    + "#######\n".repeat(5)
    + tetrominoes.replace("x1", "x<=2").replace("I x<=2", "I x2")
  with_tool(() => {
    expect run_command("", input: input) == CommandResult {
      stdout: """
        Impossible. Number the squares like this:

          0 1 0   0   0
          1 0 1 0 1 0 1
          0 1 0 1 0 1 0
          1 0 1 0 1 0 1
          0 1 0 1 0 1 0
          1 0 1 0 1 0 1

        Wherever a piece lies, add up the numbers under it modulo 2:
          I (exactly 2, may be turned and flipped) covers 0 in all 39 placements.
          O (up to 2, may be turned and flipped) covers 0 in all 26 placements.
          T (up to 2, may be turned and flipped) covers 1 in all 88 placements.
          S (up to 2, may be turned and flipped) covers 0 in all 87 placements.
          L (up to 2, may be turned and flipped) covers 0 in all 173 placements.

        Every copy is needed, since the pieces and the board both have 40 squares.
        So the pieces of any tiling would total 2 × 1 = 2, which is 0 modulo 2.
        But the board totals 19, which is 1 modulo 2.

        """,
    }
  })
}

test "a proof that needs only the exact counts doesn't say that every copy is needed"
    with scenarios {
  input = rectangle(4, 5) + tetrominoes.replace("x1", "x<=1").replace("T x<=1", "T x1")
  with_tool(() => {
    expect run_command("", input: input) == CommandResult {
      stdout: """
        Impossible. Number the squares like this:

          0 1 0 1 0
          1 0 1 0 1
          0 1 0 1 0
          1 0 1 0 1

        Wherever a piece lies, add up the numbers under it modulo 2:
          I (up to 1, may be turned and flipped) covers 0 in all 13 placements.
          O (up to 1, may be turned and flipped) covers 0 in all 12 placements.
          T (exactly 1, may be turned and flipped) covers 1 in all 34 placements.
          S (up to 1, may be turned and flipped) covers 0 in all 34 placements.
          L (up to 1, may be turned and flipped) covers 0 in all 68 placements.

        So the pieces of any tiling would total 1 × 1 = 1 modulo 2.
        But the board totals 10, which is 0 modulo 2.

        """,
    }
  })
}

fn unknown(search: Str) -> CommandResult {
  CommandResult {
    exit_code: 1,
    stdout: """
      Unknown. Neither a proof nor a tiling was found.

      No numbering was found in fractions, or modulo a prime or a power of one up to 32.
      No "at most" numbering was found either.
      {search}

      """,
  }
}

test "an unknown answer says how the search ended, and exits with 1" with scenarios {
  with_tool(() => {
    expect run_command("--steps 1", input: rectangle(2, 2) + "piece domino\n##")
      == unknown("The search stopped after 1 step. To go on longer, raise --steps.")
    expect run_command("--steps 2", input: rectangle(2, 3) + "piece domino\n##")
      == unknown("The search stopped after 2 steps. To go on longer, raise --steps.")
    expect run_command("", input: rectangle(3, 5) + "piece U\n#.#\n###") == unknown(
      "The search ran out of things to try, but that's no reason that readers can check."
    )
  })
}

test "an 'up to' count may leave the answer unknown" with scenarios {
  input = each(
    rectangle(3, 5) + "\npiece U x<=3\n#.#\n###\n",
    rectangle(4, 5) + tetrominoes.replace("x1", "x<=1") + "\npiece dot x<=1\n#\n",
    rectangle(5, 6) + "\npiece L\n###\n#..\n\npiece dot x<=1\n#\n",
  )
  with_tool(() => {
    expect run_command("", input: input) == unknown(
      "The search ran out of things to try, but that's no reason that readers can check."
    )
  })
}

test "a mistake in an 'up to' count gives its line" with scenarios {
  with_tool(() => {
    expect run_command("", input: "board\n####\n\npiece domino x2 x<=3\n##\n")
      == refused("line 4: a piece takes at most one count, and one of 'no-flips' and 'fixed'")
    expect run_command("", input: "board\n####\n\npiece domino\n##\n\npiece dot x<=0\n#\n")
      == refused(
        "line 7: an 'up to' count is 'x<=' and a whole number from 1 to 2^63 - 1, as in 'x<=2'"
      )
  })
}

test "--placements lists each one after the answer" with scenarios {
  heading = "\nEvery placement, as (row,column) from 1 at the top left:\n"
  with_tool(() => {
    expect run_command("strip --placements").stdout
      == run_command("strip").stdout
        + heading
        + "  domino (1,1) (1,2): 1 + 1 = 2, which is 0 modulo 2\n"
        + "  domino (1,2) (1,3): 1 + 1 = 2, which is 0 modulo 2\n"
    expect run_command("--placements", input: rectangle(2, 1) + "piece domino\n##").stdout
      .ends_with("marked d\n{heading}  domino (1,1) (2,1)\n")
    gave_up = run_command("--placements --steps 0", input: rectangle(2, 1) + "piece domino\n##")
    expect gave_up.exit_code == 1
    expect gave_up.stdout.ends_with("raise --steps.\n{heading}  domino (1,1) (2,1)\n")
  })
}

test "a reader that goes away ends the tool with 141" with scenarios {
  with_tool(() => {
    process = start_command("strip")
    process.close_output()
    expect process.wait_for_exit(1m) == 141
  })
}
