// These tests run the real main on a simulated machine.
import server/scenarios { CommandResult, run_command, write_file }

const strip = "board\n###\npiece domino\n##\n"

fn with_tool(scene: fn()) {
  scenarios.run(main, autostart: false, files: [("strip", strip)], scene)
}

fn refused(message: Str) -> CommandResult {
  CommandResult { exit_code: 2, stderr: "wont-tile: {message}\n" }
}

test "the puzzle comes from a file or from standard input" with scenarios {
  with_tool(() => {
    from_file = run_command("strip")
    expect from_file == CommandResult { stdout: "The board has 3 squares.\n" }
    expect run_command("", input: strip) == from_file
    expect run_command("-", input: strip) == from_file
  })
}

test "bad input is reported, with exit code 2" with scenarios {
  with_tool(() => {
    expect run_command("x") == refused("\"x\": no such file or folder")
    expect run_command("", input: "") == refused("there's no 'board' heading")
    expect run_command("", input: strip + "board\n#") == refused("line 5: there's already a board")
    write_file("binary", [u8(0xff)])
    expect run_command("binary") == refused("the puzzle isn't UTF-8 text")
  })
}
