// The standard streams as files, which is what they are after a redirection in the shell.
import io
import system { Stdin }

pub const standard_input: Path = "/dev/stdin"
pub const standard_output: Path = "/dev/stdout"
pub const standard_error: Path = "/dev/stderr"

// After `< FILE`, standard input is that file. `stat_file` only knows of one that can be read
// again.
pub fn standard_input_file() -> io.Stat? {
  if Stdin.stat_file() is :ok(file) { return file }
  input = try io.stat(standard_input)
  if input.kind == :file { input } else { none }
}
