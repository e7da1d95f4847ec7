// These tests run the real main on a simulated machine.
import server/scenarios {
  CommandResult, check_all_or_nothing, read_file, read_file_bytes, run_command, write_file,
}

const smoke = """
  rectangle 0 0 1 0
  channels R G
  0 0 8 0.5 0.25 0.25
  0 0 2 0.5 0.25 0.125
  1 0 5 0.25 0.125 0.125
  """

const actor = """
  rectangle 0 0 0 1
  channels R B
  0 0 5 1 0.5 1
  0 1 5 1 0.75 0
  0 1 6 0.5 0 0.5
  """

// Runs a test's commands on a machine where smoke.deep and actor.deep have been built.
fn with_tool(scene: fn()) {
  scenarios.run(main, autostart: false, files: [("smoke.txt", smoke), ("actor.txt", actor)], () => {
    for name in ["smoke", "actor"] {
      expect run_command("build {name}.txt -o {name}.deep") == CommandResult {}
    }

    scene()
  })
}

fn printed(lines: Str) -> CommandResult { CommandResult { stdout: "{lines}\n" } }

fn refused(message: Str) -> CommandResult {
  CommandResult { exit_code: 1, stderr: "deepmerge: {message}\n" }
}

// ## build and dump

test "a built file has every sample, even a hidden one" with scenarios {
  with_tool(() => {
    expect run_command("dump actor.deep") == printed("""
      rectangle 0 0 0 1
      channels B R
      # x y depth opacity B R
      0 0 5 1 1 0.5
      0 1 5 1 0 0.75
      0 1 6 0.5 0.5 0
      """)
  })
}

test "a dump builds the same file again" with scenarios {
  with_tool(() => {
    text = run_command("dump smoke.deep").stdout
    expect run_command("build - -o again.deep", input: text) == CommandResult {}
    expect read_file_bytes("again.deep") == read_file_bytes("smoke.deep")
  })
}

test "a mistake in the text leaves the old file alone" with scenarios {
  with_tool(() => {
    before = read_file_bytes("smoke.deep")
    write_file("bad.txt", smoke + "\n9 9 1 1 0 0")
    expect run_command("build bad.txt -o smoke.deep")
      == refused("line 6: the pixel (9, 9) is outside the rectangle")
    expect read_file_bytes("smoke.deep") == before
  })
}

test "a build won't overwrite its text" with scenarios {
  with_tool(() => {
    expect run_command("build smoke.txt -o ./smoke.txt")
      == refused("\"./smoke.txt\": the output can't be one of the inputs")
    expect read_file("smoke.txt") == smoke
  })
}

test "whatever fails, a build leaves the old file or the new one" with scenarios {
  with_tool(() => check_all_or_nothing("build actor.txt -o smoke.deep", reads: ["dump smoke.deep"]))
}

test "a missing file, the wrong kind of file, and a wrong command line" with scenarios {
  with_tool(() => {
    expect run_command("dump x") == refused("\"x\": no such file or folder")
    expect run_command("dump smoke.txt") == refused("\"smoke.txt\": not a deep pixel file")
    expect run_command(each("", "paint", "build smoke.txt")).exit_code == 2
    expect run_command("--help").stdout.contains("usage")
  })
}
