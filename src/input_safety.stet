// The checks that keep a command from writing into one of its own inputs.
import error
import io
import ./standard_streams { standard_error, standard_input_file }

// A command that prints passes `standard_output`, since after `>> FILE` it would add to that file.
pub fn refuse_to_overwrite(inputs: [Path], out: Path) {
  claim if succeeds {
    every input in inputs { io.is_same_file(input, out) returned false }
  }

  for input in inputs {
    if io.is_same_file(input, out) { fail output_is_input(out) }
  }
}

pub fn refuse_to_overwrite_standard_input(out: Path) {
  if is_standard_input(out) { fail output_is_input(out) }
}

// After `2>> FILE`, any message would add to that file. An input that's none is standard input.
pub fn receives_messages(input: Path?) -> Bool {
  // A terminal may be both. A path that can't be looked at is reported when it's opened.
  (io.stat(standard_error)?.kind == :file and match input {
    some(path) => io.is_same_file(path, standard_error)
    none => is_standard_input(standard_error)
  }) catch _ {
    false
  }
}

fn is_standard_input(path: Path) -> Bool {
  standard_input_file() is some(input) and io.stat(path) is some(file) and input.is_same_file(file)
}

fn output_is_input(out: Path) -> error.Error {
  error.other("{out}: the output can't be one of the inputs")
}
