// Reads just one version of an input, even if another program rewrites it meanwhile.
import io
import ./standard_streams { standard_input, standard_input_file }

// ## Reading it whole

// Reads standard input if there's no `source`.
pub fn read_whole(source: Path?) -> List<u8> {
  // `read_all` reads a file again if it's rewritten meanwhile. An io.Reader doesn't, and nor does
  // `io.read` if the file has grown.
  if source is some(path) { return io.open(path).read_all() }
  if io.open_stdin() is some(file) { file.read_all() } else { read_stream() }
}

// Standard input may still be a file, if it's open for writing too or has been partly read.
fn read_stream() -> List<u8> {
  before = standard_input_file()
  text = io.read_stdin()
  if standard_input_file() != before { fail io.error(standard_input, :changed) }
  text
}

// ## Reading it in pieces

// A file whose pieces all have to come from one version of it. Checksums can't see to that, since
// each row of a file that has been rendered again is as good as the old one.
pub type SteadyFile { file: io.File, opened: io.Stat }

pub fn open(path: Path) -> SteadyFile {
  file = io.open(path)
  opened = file.stat()
  SteadyFile { file, opened }
}

pub fn SteadyFile.name(self) -> Str { @file.name }

pub fn SteadyFile.size(self) -> Size {
  size = @file.size()
  @fail_if_changed()
  size
}

// Returns none if the file ends first.
pub fn SteadyFile.read_exact(self, at: Int, size: Int) -> List<u8>? {
  piece = @file.read_exact(at, size)
  @fail_if_changed()
  piece
}

// Renaming another file over this one doesn't change it.
fn SteadyFile.fail_if_changed(self) {
  now = @file.stat()
  if now.size != @opened.size or now.modified != @opened.modified { fail @file.error(:changed) }
}
