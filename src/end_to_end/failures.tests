// A command is killed or asked to stop, its disk fails, or it meets a damaged row.
import sim
import unix
import server/scenarios { check_all_or_nothing, main_host, run_command, start_command, write_file }
import ./helpers {
  all_files, build, damage_row, refused, run_quietly, smoke_and_actor, with_built, with_no_files,
}

// ## Kills, power cuts and failing disks

test "whatever fails, a build leaves the old file or the new one" with scenarios {
  with_built(smoke_and_actor, () => check_all_or_nothing("build actor.txt -o smoke.deep", reads: [
    "dump smoke.deep",
  ]))
}

test "whatever fails, a merge leaves the old file or the new one" with scenarios {
  with_built(smoke_and_actor, () => {
    run_quietly("merge smoke.deep -o shot.deep")
    check_all_or_nothing("merge smoke.deep actor.deep -o shot.deep", reads: ["dump shot.deep"])
  })
}

test "whatever fails, a shift leaves the old file or the new one" with scenarios {
  with_built(smoke_and_actor, () => {
    check_all_or_nothing("shift actor.deep --by 1 -o smoke.deep", reads: ["dump smoke.deep"])
  })
}

test "whatever fails, flatten leaves the old table or the new one" with scenarios {
  with_built(smoke_and_actor, () => {
    if each(true, false) { write_file("shot.csv", "an old table") }
    check_all_or_nothing("flatten actor.deep -o shot.csv")
  })
}

test "a table that takes several writes is saved all or nothing too" with scenarios {
  with_no_files(() => {
    text = "rectangle 0 0 4999 1\nchannels R\n4999 1 1 1 1"
    build("wide", text)
    write_file("wide.csv", "an old table")
    check_all_or_nothing("flatten wide -o wide.csv")
  })
}

// ## Full disks and signals

const saving_commands = [
  "build smoke.txt",
  "merge smoke.deep actor.deep",
  "shift actor.deep --by 1",
  "flatten actor.deep",
]

test "a full disk is reported, and leaves every file as it was" with scenarios {
  command = each(saving_commands)
  with_built(smoke_and_actor, () => {
    if each(true, false) { write_file("shot", "an old output") }
    main_host().edit_disk(disk => { disk.free_bytes = 20 })
    before = all_files()
    expect run_command("{command} -o shot") == refused("\"shot\": the disk is full")
    expect all_files() == before
  })
}

test "a command that's asked to stop does so, and leaves no unfinished file" with scenarios {
  command = "{each(saving_commands)} -o shot"
  signal: unix.SignalKind = each(:int, :term, :hup)
  with_built(smoke_and_actor, () => {
    run_quietly(command)
    finished = all_files()
    for operation in 1..=60 {
      write_file("shot", "an old output")
      before = all_files()
      running = start_command(command)
      (exit_code, sent) = sim.pause_at_file_operation(
        operation,
        1m,
        () => running.wait_for_exit(1m),
        _ => running.signal(signal),
      )
      expect all_files() == finished or (all_files() == before and exit_code == signal.exit_code())
      if operation == 60 { expect sent is none }  // So no operation was left out.
    }
  })
}

// ## Damaged rows

test "damage in the last row stops a command, and leaves every file as it was" with scenarios {
  command = each(
    "merge smoke.deep actor.deep -o shot",
    "shift actor.deep --by 1 -o shot",
    "flatten actor.deep -o shot",
    "flatten actor.deep --skip-empty -o shot",
    "explain 0 1 smoke.deep actor.deep",
  )
  with_built(smoke_and_actor, () => {
    damage_row("actor.deep", 1)
    if each(true, false) { write_file("shot", "an old output") }
    before = all_files()
    expect run_command(command)
      == refused("\"actor.deep\": row 1 is damaged: its checksum is wrong")
    expect all_files() == before
  })
}

test "a command that's printing fails at a damaged row, and prints none of it" with scenarios {
  command = each("dump", "flatten")
  with_built(smoke_and_actor, () => {
    whole = run_command("{command} actor.deep").stdout
    damage_row("actor.deep", 1)
    ended = run_command("{command} actor.deep")
    expect ended.exit_code == 1 and ended.stderr.contains("row 1 is damaged")
    expect whole.starts_with(ended.stdout)
    expect not ended.stdout.contains("0.75")
  })
}
