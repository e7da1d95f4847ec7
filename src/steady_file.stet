// A file that's read in pieces, which all have to come from one version of it. Checksums can't see
// to that, since each row of a file that has been rendered again is as good as the old one.
import io

pub type SteadyFile { file: io.File, opened: io.Stat }

pub fn open(path: Path) -> SteadyFile {
  file = io.open(path)
  opened = file.stat()
  SteadyFile { file, opened }
}

pub fn SteadyFile.name(self) -> Str { @file.name }

pub fn SteadyFile.size(self) -> Size {
  size = @file.size()
  @fail_if_changed()
  size
}

// Returns none if the file ends first.
pub fn SteadyFile.read_exact(self, at: Int, size: Int) -> List<u8>? {
  piece = @file.read_exact(at, size)
  @fail_if_changed()
  piece
}

// Renaming another file over this one doesn't change it.
fn SteadyFile.fail_if_changed(self) {
  now = @file.stat()
  if now.size != @opened.size or now.modified != @opened.modified { fail @file.error(:changed) }
}
