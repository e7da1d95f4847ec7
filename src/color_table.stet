// The table that `flatten` exports, as CSV.
import io
import ./deep_file { Reader }
import ./flattening { flattened, six_places }
import ./headers { Header }
import ./rows { Row, Sample }
import ./saving { Batch }

// Passes the file's whole table to `add`.
pub fn write(reader: Reader, skip_empty: Bool, add: fn([u8]) fails io.Error) {
  add(column_names(reader.header))
  for_each_y(reader, skip_empty, y => write_row(reader.header, y, reader.row(y), skip_empty, add))
}

// A rectangle may be billions of rows high. That's too many to put in a list, or to step through
// for the few that have samples.
fn for_each_y<E>(reader: Reader, skip_empty: Bool, visit: fn(i32) fails E) {
  if skip_empty {
    for y in reader.ys() { visit(y) }
  } else {
    for y in reader.header.rectangle.top..=reader.header.rectangle.bottom { visit(y) }
  }
}

fn column_names(header: Header) -> Text {
  "x,y,opacity" + header.channels.map(name => ",{name}").join("") + "\n"
}

// Passes `add` a line for each pixel in the row, or with `skip_empty`, for each that has samples.
// It's inline for the sake of tall, narrow images.
inline fn write_row(
  header: Header,
  y: i32,
  row: Row,
  skip_empty: Bool,
  add: fn([u8]) fails io.Error,
) {
  empty = cells([], header.channels.size)
  var batch = Batch(), next_x = Int(header.rectangle.left)
  for pixel in row.samples.chunks_by(sample => sample.x) {
    x = Int(pixel[0].x)
    if not skip_empty {
      for empty_x in next_x..x { add_line(edit batch, empty_x, y, empty, 0, add) }
    }

    add_line(edit batch, x, y, cells(pixel, header.channels.size), pixel.size, add)
    next_x = x + 1
  }

  if not skip_empty {
    for empty_x in next_x..=Int(header.rectangle.right) {
      add_line(edit batch, empty_x, y, empty, 0, add)
    }
  }

  add(batch.lines)
}

// It's inline because a call for each line would slow down a table of empty pixels.
inline fn add_line(
  edit batch: Batch,
  x: Int,
  y: i32,
  values: Str,
  sample_count: Size,
  add: fn([u8]) fails io.Error,
) {
  batch.lines.add("{x},{y},{values}\n")
  batch.pass_on_if_full(sample_count, add)
}

// Returns a pixel's opacity and colors, with commas between them.
pub fn cells(pixel: [Sample], channel_count: Size) -> Text {
  composite = flattened(pixel, channel_count)
  var text = six_places(composite.opacity())
  for value in composite.color { text.add(",{six_places(value)}") }
  text
}
