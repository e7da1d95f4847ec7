// Flattens deep pixels to one color each, by laying each sample over those behind it.
import io
import ./headers { Header }
import ./rows { Row, Sample }

// The samples of a pixel so far, from near to far. `showing` is how much of the next one will show
// through them.
pub type Composite { pub readonly showing: F64, pub readonly color: List<F64> }

pub fn Composite.new(channel_count: Size) -> Composite {
  Composite { showing: 1.0, color: List.filled(channel_count, 0.0) }
}

pub fn Composite.add_behind(edit self, sample: Sample) {
  require sample.color.size == @color.size

  for channel, value in sample.color { @color[channel] += @showing * value }
  @showing *= 1.0 - F64(sample.opacity)
}

pub fn Composite.opacity(self) -> F64 { 1.0 - @showing }

// Formats a number that was worked out, as opposed to one that was stored.
pub fn six_places(value: F64) -> Text {
  text = value.to_fixed(6)
  if text == "-0.000000" { "0.000000" } else { text }
}

// ## The table, as CSV

pub fn column_names(header: Header) -> Text {
  "x,y,opacity" + header.channels.map(name => ",{name}").join("") + "\n"
}

// Passes `add` a line for each pixel in the row, or with `skip_empty`, for each that has samples.
pub fn write_row(header: Header, y: i32, row: Row, skip_empty: Bool, add: fn([u8]) fails io.Error) {
  empty = cells([], header.channels.size)
  var next_x = Int(header.rectangle.left)
  for pixel in row.samples.chunks_by(sample => sample.x) {
    x = Int(pixel[0].x)
    if not skip_empty { write_lines(next_x, x, y, empty, add) }
    add("{x},{y},{cells(pixel, header.channels.size)}\n")
    next_x = x + 1
  }

  if not skip_empty {
    write_lines(next_x, Int(header.rectangle.right) + 1, y, empty, add)
  }
}

fn write_lines(start_x: Int, end_x: Int, y: i32, values: Str, add: fn([u8]) fails io.Error) {
  for x in start_x..end_x { add("{x},{y},{values}\n") }
}

fn cells(pixel: [Sample], channel_count: Size) -> Text {
  var composite = Composite(channel_count)
  for sample in pixel { composite.add_behind(sample) }

  var text = six_places(composite.opacity())
  for value in composite.color { text.add(",{six_places(value)}") }
  text
}
