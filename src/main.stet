// The command line: its commands, messages and exit codes.
import cli
import io
import ./commands
import ./deep_file
import ./input_safety
import ./numbers { Number }

// Builds, merges and inspects deep pixel files, which hold many depth samples for each pixel.
type Command =
  // make a deep file from text, or from standard input with -
  | build(text: cli.FileOrDash, Output)
  | merge(files: Files, Output)  // combine deep files, and discard the samples that are hidden
  | shift(file: cli.File, Shift)  // copy a deep file, with every depth moved nearer or farther
  | explain(x: i32, y: i32, files: Files)  // list a pixel's layers, and say which are hidden
  | flatten(file: cli.File, Table)  // export each pixel's final color as CSV
  | dump(file: cli.File)  // print a deep file as the text that `build` reads

type Files = List<cli.File> where it.size > 0

data Output {
  out: cli.File,  // the deep file to write
}

data Shift {
  by: Offset,     // what to add to every depth: positive is farther, and negative is nearer
  out: cli.File,  // the deep file to write
}

data Table {
  out: cli.File?,    // write the table here, and not to standard output
  skip_empty: Bool,  // leave out the pixels that have no samples
}

// This is read just as a point's depth is.
data Offset { number: Number }

Offset is Shown {
  fn text(self) -> Text { "{@number}" }
}

Offset is FromText {
  misfit = "must be a number that fits in a 32-bit float"

  fn read(text: Str) -> Offset? { Offset { number: try numbers.parse(text) } }
}

Command is cli.Cli
Output is cli.Cli { out as "-o --out FILE" }
Shift is cli.Cli { by as "--by OFFSET", out as "-o --out FILE" }
Table is cli.Cli { out as "-o --out FILE" }

// A file is only ever changed by a save that's all or nothing.
claim never uses files except [files.read, io.save_or_print]

// No command saves over a deep file or a text file that it has opened by name.
claim before io.save_or_print(out, _) {
  if out is some(output) {
    (every deep_file.open(input) returned _ { io.is_same_file(input, output) returned false })
      and every io.open(input) returned _ { io.is_same_file(input, output) returned false }
  }
}

// A stream can't be read again if it changes, so after `< FILE` the text is read as a file.
claim before io.read_stdin(_) { io.open_stdin returned none }

fn paths_of(files: Files) -> List<Path> { files.map(file => file.path()) }

// Standard input is none.
fn inputs_of(command: Command) -> List<Path?> {
  match command {
    :build(text, _) => [text.path()]
    :merge(files, _) | :explain(_, _, files) => files.map(file => some(file.path()))
    :shift(file, _) | :flatten(file, _) | :dump(file) => [file.path()]
  }
}

fn run(command: Command) {
  match command {
    :build(text, output) => commands.build(text.path(), output.out.path())
    :merge(files, output) => commands.merge(paths_of(files), output.out.path())
    :shift(file, options) => commands.shift(file.path(), options.by.number, options.out.path())
    :explain(x, y, files) => commands.explain(x, y, paths_of(files))
    :flatten(file, options) =>
      commands.flatten(file.path(), options.out?.path(), options.skip_empty)
    :dump(file) => commands.dump(file.path())
  }
}

fn main() -> u8 {
  command = cli.read<Command>("deepmerge") catch e { return cli.report(e) }

  // This refusal is silent, since saying why would damage the input.
  if inputs_of(command).any(input => input_safety.receives_messages(input)) { return 1 }

  run(command) catch e { return io.report(1, "deepmerge: {e}") }
  0
}
