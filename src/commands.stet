// What each command reads and writes.
import error
import io
import ./deep_file
import ./text_format

// Reads standard input if there's no `source`.
pub fn build(source: Path?, out: Path) {
  if source is some(path) { refuse_to_overwrite([path], out) }
  text = io.reader_or_stdin(source).read_all()
  image = text_format.parse(text.utf8_lossy())

  by_y = Map.of_pairs(image.rows)
  io.save_or_print(out, add => deep_file.write(image.header, by_y.keys(), add, y => by_y[y]))
}

pub fn dump(path: Path) {
  reader = deep_file.open(path)
  io.with_stdout(add => {
    add(text_format.header_text(reader.header))
    for y in reader.ys() { add(text_format.row_text(y, reader.row(y))) }
  })
}

fn refuse_to_overwrite(inputs: [Path], out: Path) {
  for input in inputs {
    if io.is_same_file(input, out) {
      fail error.other("{out}: the output can't be one of the inputs")
    }
  }
}
