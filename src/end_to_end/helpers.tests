// What the tests in this folder share. They all run the real main on a simulated machine.
import file_details
import system
import tasks
import server/scenarios { CommandResult, main_host, read_file_bytes, run_command, write_file }
import /src/main as program

// ## Images

pub const smoke = """
  rectangle 0 0 1 0
  channels R G
  0 0 8 0.5 0.25 0.25
  0 0 2 0.5 0.25 0.125
  1 0 5 0.25 0.125 0.125
  """

const actor = """
  rectangle 0 0 0 1
  channels R B
  0 0 5 1 0.5 1
  0 1 5 1 0.75 0
  0 1 6 0.5 0 0.5
  """

pub const smoke_and_actor: List<(Text, Text)> = [("smoke", smoke), ("actor", actor)]

const thick_smoke = """
  rectangle 0 0 4 0
  channels R
  0 0 16:18 0.5 0.5
  0 0 10:20 0.75 0.75
  1 0 10:20 0.75 0.75
  2 0 -2:6 0 1
  3 0 5:9 1 1
  4 0 0:4 1e-30 1
  """

const thick_actor = """
  rectangle 0 0 4 0
  channels G
  0 0 15 1 1
  1 0 15:25 0.75 0.75
  2 0 0 0.5 0.5
  3 0 7 0.5 0.5
  3 0 5:12 0.25 0.25
  3 0 5:5 0.5 0.5
  4 0 1 1 1
  """

pub const thick_smoke_and_actor: List<(Text, Text)> = [
  ("smoke", thick_smoke),
  ("actor", thick_actor),
]

pub const three_rows = "rectangle 0 0 0 2\nchannels R\n0 0 5 1 0.125\n0 1 5 1 0.25\n0 2 5 1 0.75\n"

// ## Machines

pub fn with_no_files(scene: fn()) { scenarios.run(program.main, autostart: false, scene) }

// Each image is a name and a text. The machine starts with NAME.txt, and NAME.deep built from it.
pub fn with_built(images: [(Text, Text)], scene: fn()) {
  with_no_files(() => {
    for (name, text) in images {
      write_file("{name}.txt", text)
      run_quietly("build {name}.txt -o {name}.deep")
    }

    scene()
  })
}

// ## Files

pub fn all_files() -> Map<Text, List<u8>> { main_host().edit_disk(disk => copy disk.files) }

pub fn bytes_of(path: Str) -> List<u8> { read_file_bytes(path) else panic("{path} is missing") }

// Flips a bit of the last number in the row that the file's table lists at `index`.
pub fn damage_row(path: Str, index: Int) {
  var contents = bytes_of(path)
  table_start = Int(contents.load_le64(contents.size - 8))
  next_entry = table_start + 12 * (index + 1)
  is_last = next_entry == contents.size - 12
  row_end = if is_last { table_start } else { Int(contents.load_le64(next_entry + 4)) }
  contents[row_end - 8] ^= 1
  write_file(path, contents)
}

// Writes over the file in place, as `cp` does.
pub fn rewrite(path: Path, contents: [u8], keeps_time: Bool = false) {
  _ = tasks.sleep(1s)
  main_host().edit_disk(disk => disk.write_file(path.display(), contents))
  if keeps_time {
    time = system.FileTime.of(Moment.epoch())
    main_host()
      .run_function(() => file_details.set_times(path, time, time) catch e { panic("{e}") })
  }
}

// ## Commands

// The command has to succeed, and print nothing.
pub fn run_quietly(command: Str, input: Str = "") {
  expect run_command(command, input) == CommandResult {}
}

pub fn build(path: Str, text: Str) { run_quietly("build - -o {path}", input: text) }

pub fn printed(lines: Str) -> CommandResult { CommandResult { stdout: "{lines}\n" } }

pub fn refused(message: Str) -> CommandResult {
  CommandResult { exit_code: 1, stderr: "deepmerge: {message}\n" }
}

pub fn expect_dump_builds_again(path: Str) {
  build("again.deep", run_command("dump {path}").stdout)
  expect bytes_of("again.deep") == bytes_of(path)
}

// Building the text as a.deep has to be refused as cut short, with no file changed.
pub fn expect_cut_short(text: Str) {
  before = all_files()
  ended = run_command("build - -o a.deep", input: text)
  expect ended.exit_code == 1 and ended.stdout == "" and ended.stderr.contains("cut short")
  expect all_files() == before
}
