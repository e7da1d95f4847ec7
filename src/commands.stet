// What each command reads and writes.
import error
import io
import ./color_table
import ./deep_file { Reader }
import ./explaining { Layer }
import ./headers { Rectangle }
import ./input_safety { refuse_to_overwrite, refuse_to_overwrite_standard_input }
import ./merging
import ./numbers { Number }
import ./saving { save }
import ./shifting
import ./standard_streams { standard_output }
import ./steady_file
import ./text_format { Image }

// Reads standard input if there's no `source`.
pub fn build(source: Path?, out: Path) {
  if source is some(path) {
    refuse_to_overwrite([path], out)
  } else {
    refuse_to_overwrite_standard_input(out)
  }

  image = text_format.parse(steady_file.read_whole(source).utf8_lossy())
  save(out, add => write_image(image, add))
}

fn write_image(image: Image, add: fn([u8]) fails io.Error) {
  ys = image.rows.map(row => row.0)
  deep_file.write(image.header, ys, add, y => image.rows[ys.partition_point(above => above < y)].1)
}

// Holds only one row of samples in memory at a time.
pub fn merge(inputs: [Path], out: Path) {
  // Every input is merged, with all the rows in its table.
  claim if succeeds { merging.write returned _ }
  claim before merging.write(plan, _) { are_readers_of(inputs, plan.readers) }

  refuse_to_overwrite(inputs, out)
  readers = open_all(inputs)
  plan = merging.Plan(readers)
  save(out, add => merging.write(plan, add))
}

spec fn are_readers_of(inputs: [Path], readers: [Reader]) -> Bool {
  readers.size == inputs.size and every i, reader in readers {
    reader.name() == inputs[i].display() and every contents: List<u8> {
      if io.holds(reader.name(), contents) { reader.knows_rows_of(contents) }
    }
  }
}

fn open_all(inputs: [Path]) -> List<Reader> {
  claim if succeeds { are_readers_of(inputs, result) }
  claim every deep_file.open(path) returned _ { inputs.has(path) }

  inputs.map(path => deep_file.open(path))
}

// Holds only one row of samples in memory at a time.
pub fn shift(input: Path, offset: Number, out: Path) {
  // The input is shifted by this offset, with all the rows in its table.
  claim if succeeds { shifting.write returned _ }
  claim before shifting.write(reader, by, _) { are_readers_of([input], [reader]) and by == offset }

  refuse_to_overwrite([input], out)
  reader = deep_file.open(input)
  save(out, add => shifting.write(reader, offset, add))
}

// Explains a pixel of one file, or of the image that several would merge into.
pub fn explain(x: i32, y: i32, inputs: [Path]) {
  refuse_to_overwrite(inputs, standard_output)
  readers = open_all(inputs)
  header = merging.header_of(readers)
  if not header.rectangle.contains(x, y) {
    Rectangle { left, top, right, bottom } = header.rectangle
    fail error.other("the pixel ({x}, {y}) is outside the rectangle {left} {top} {right} {bottom}")
  }

  var layers = List<Layer>()
  for reader in readers {
    for sample in merging.samples_at(reader, x, y, header) {
      layers.push(Layer { sample, file: reader.name() })
    }
  }

  io.write_stdout(explaining.explain(x, y, header.channels, layers))
}

// Prints the table if there's no `out`.
pub fn flatten(input: Path, out: Path?, skip_empty: Bool) {
  refuse_to_overwrite([input], out else standard_output)
  reader = deep_file.open(input)
  match out {
    some(path) => save(path, add => color_table.write(reader, skip_empty, add))
    none => io.with_stdout(add => color_table.write(reader, skip_empty, add))
  }
}

pub fn dump(path: Path) {
  refuse_to_overwrite([path], standard_output)
  reader = deep_file.open(path)
  io.with_stdout(add => {
    add(text_format.header_text(reader.header))
    for y in reader.ys() { add(text_format.row_text(y, reader.row(y))) }
    add(text_format.end_text)
  })
}
