// Moves an image nearer or farther, a row at a time.
import io
import ./deep_file { Reader }
import ./numbers { Number }
import ./rows { Row, Sample }

// A pixel that would have a depth beyond the range of a 32-bit float.
pub data TooLarge { x: i32, y: i32 }

pub TooLarge is Shown {
  fn text(self) -> LogLine {
    "the pixel ({@x}, {@y}) would have a depth that's too large for a 32-bit float"
  }
}

// Passes the shifted file to `add`.
pub fn write(reader: Reader, offset: Number, add: fn([u8]) fails io.Error) {
  deep_file.write(reader.header, reader.ys(), add, y => shift_row(reader.row(y), y, offset))
}

// Adds the offset to every front and back in row y.
fn shift_row(row: Row, y: i32, offset: Number) -> Row {
  samples = row.samples.map(sample => {
    shift_sample(sample, offset) else fail TooLarge { x: sample.x, y }
  })

  // Rounding can make depths tie, and a row has to settle ties by the samples' other fields.
  Row(samples)
}

// Returns none if a sum is too large.
fn shift_sample(sample: Sample, offset: Number) -> Sample? {
  front = try Number.of(sample.front + offset)
  back = try Number.of(sample.back + offset)
  Sample { ..sample, front, back }
}
