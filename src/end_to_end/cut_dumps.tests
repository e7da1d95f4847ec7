// However a dump is cut short, `build` refuses it unless it still has every sample.
import sim
import server/scenarios { main_host, run_command, start_command, write_file }
import ./helpers {
  all_files, build, bytes_of, damage_row, expect_cut_short, rewrite, smoke_and_actor, three_rows,
  with_built,
}
import ./model { Element, text_of }

// The text has to build to the whole file, or else be refused with no file changed.
fn expect_whole_or_refused(text: Str, whole: [u8]) {
  write_file("out", "an old output")
  before = all_files()
  ended = run_command("build - -o out", input: text)
  if ended.exit_code == 0 {
    expect bytes_of("out") == whole
  } else {
    expect ended.exit_code == 1 and all_files() == before
  }
}

test "a dump that has lost its last two bytes isn't built" with scenarios {
  with_built(smoke_and_actor, () => {
    build("a.deep", three_rows)
    text = run_command("dump a.deep").stdout
    expect_cut_short(text[..text.size - 2])
  })
}

// Some of the channels' names could pass for a mark, at the end of a line that's cut.
test "a dump that's cut at any byte builds to its whole file or is refused" (element: Element)
    with scenarios {
  set_time_limit(120s)
  text = text_of(element).replace("B", "begin").replace("G", "end").replace("R", "ending")
  with_built(smoke_and_actor, () => {
    build("a.deep", text)
    whole = bytes_of("a.deep")
    dumped = run_command("dump a.deep").stdout
    for size in 0..dumped.size { expect_whole_or_refused(dumped[..size], whole) }

    build("again.deep", dumped)
    expect bytes_of("again.deep") == whole
  })
}

test "a dump that stopped at a damaged row isn't built over its file" with scenarios {
  with_built(smoke_and_actor, () => {
    build("a.deep", three_rows)
    damage_row("a.deep", 1)
    dumped = run_command("dump a.deep")
    expect dumped.exit_code == 1
    expect_cut_short(dumped.stdout)
    expect run_command("explain 0 2 a.deep").stdout.contains("R 0.750000")
  })
}

test "a dump of a file with any row damaged is refused" with scenarios {
  index = each(0..3)
  with_built(smoke_and_actor, () => {
    build("a.deep", three_rows)
    damage_row("a.deep", index)
    expect_cut_short(run_command("dump a.deep").stdout)
  })
}

type Mishap = killed | read_fails | input_is_emptied

test "a dump that's stopped at any point builds to its whole file or is refused" with scenarios {
  mishap = each(Mishap.all)
  with_built(smoke_and_actor, () => {
    build("a.deep", three_rows)
    whole = bytes_of("a.deep")
    var operation = 1, stops = 0
    loop {
      write_file("in", whole)
      running = start_command("dump in")
      (exit_code, some(_)) = sim.pause_at_file_operation(
        operation,
        1m,
        () => running.wait_for_exit(1m),
        _ => match mishap {
          :killed => running.signal(:kill)
          :read_fails => main_host().edit_disk(disk => { disk.failing_calls = [0] })
          :input_is_emptied => rewrite("in", [])
        },
      ) else break

      expect_whole_or_refused(running.stdout(), whole)
      if exit_code != 0 and running.stdout().contains("0.125") { stops += 1 }
      operation += 1
    }

    expect stops > 0  // So some dumps stopped after their first row.
  })
}
