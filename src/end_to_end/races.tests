// Another command or program changes a file while a command is using it.
import sim
import server/scenarios {
  CommandResult, check_concurrent, read_file_bytes, run_command, write_file,
}
import ./helpers { build, bytes_of, rewrite, smoke_and_actor, with_built }

test "a merge beside another command acts as if one ran after the other" with scenarios {
  other = each("build smoke.txt -o actor.deep", "merge smoke.deep -o shot.deep")
  with_built(smoke_and_actor, () => {
    check_concurrent("merge smoke.deep actor.deep -o shot.deep", other, reads: ["dump shot.deep"])
  })
}

test "a shift beside another command acts as if one ran after the other" with scenarios {
  other = each("build smoke.txt -o actor.deep", "shift smoke.deep --by 2 -o shot.deep")
  with_built(smoke_and_actor, () => {
    check_concurrent("shift actor.deep --by 1 -o shot.deep", other, reads: ["dump shot.deep"])
  })
}

// ## An input that's rewritten in place

// One take of a shot. The comment is so long that the text takes several reads.
fn take_text(red: Int, bottom: Int) -> Text {
  "rectangle 0 0 0 {bottom}\nchannels R\n0 0 5 1 {red}\n{"#".repeat(70_000)}\n"
    + List.filled_by(bottom, above => "0 {above + 1} 5 1 {red}\n").join("")
}

// Returns the input that gives this text to the command.
fn input_for(command: Str, text: Str) -> List<u8> {
  if command.starts_with("build") { return text.bytes }
  build("take", text)
  bytes_of("take")
}

// Returns how the command ended, and what its output file then holds.
fn outcome_of(command: Str) -> (CommandResult, List<u8>?) {
  write_file("out", "an old output")
  (run_command(command), read_file_bytes("out"))
}

test "a command uses one take of a rewritten input, or says that it changed" with scenarios {
  command = each(
    "build in -o out",
    "merge in -o out",
    "merge smoke.deep in -o out",
    "shift in --by 1 -o out",
    "flatten in -o out",
    "flatten in --skip-empty",
    "dump in",
    "explain 0 1 in in",
  )

  // A disk with a coarse clock may keep the time, and then only the size shows the change.
  (first_bottom, retake_bottom, keeps_time) =
    each((1, 1, false), (1, 2, false), (1, 2, true), (2, 1, true))
  with_built(smoke_and_actor, () => {
    // Each row that both takes have is in the same place in both.
    first = input_for(command, take_text(red: 1, bottom: first_bottom))
    retake = input_for(command, take_text(red: 2, bottom: retake_bottom))
    rewrite("in", retake, keeps_time)
    of_retake = outcome_of(command)
    rewrite("in", first, keeps_time)
    of_first = outcome_of(command)

    var operation = 1
    while sim.pause_at_file_operation(
      operation,
      1m,
      () => outcome_of(command),
      _ => rewrite("in", retake, keeps_time),
    ) is (outcome, some(_)) {
      if outcome != of_first and outcome != of_retake {
        (ended, saved) = outcome
        expect ended.stderr == "deepmerge: \"in\": it has changed since it was read\n"
        expect ended.exit_code == 1 and of_first.0.stdout.starts_with(ended.stdout)
        expect saved == copy "an old output".bytes
      }

      rewrite("in", first, keeps_time)
      operation += 1
    }

    expect operation > 1
  })
}
