// Moves an image nearer or farther, a row at a time.
import io
import ./deep_file { Reader }
import ./headers { Header }
import ./numbers { Number }
import ./rows { Row, Sample }

// A pixel that would have a depth beyond the range of a 32-bit float.
pub data TooLarge { x: i32, y: i32 }

pub TooLarge is Shown {
  fn text(self) -> LogLine {
    "the pixel ({@x}, {@y}) would have a depth that's too large for a 32-bit float"
  }
}

// Passes the shifted file to `add`.
pub fn write(reader: Reader, offset: Number, add: fn([u8]) fails io.Error) {
  claim never uses files except [files.read, add]

  // The header stays as it is, and no row is passed over or made up.
  claim if succeeds { deep_file.write returned _ }
  claim before deep_file.write(header, ys, _, _) { header == reader.header and ys == reader.ys() }

  // What's written at y is the shift of the file's row there.
  claim before deep_file.row_section(_, y, row) {
    any shift_row(was, _, by) returned shifted {
      by == offset and identical(row, shifted) and every contents: List<u8> {
        if io.holds(reader.name(), contents) { reader.is_row_of(contents, y, was) }
      }
    }
  }

  deep_file.write(reader.header, reader.ys(), add, y => shift_row(reader.row(y), y, offset))
}

// Adds the offset to every front and back in row y.
fn shift_row(row: Row, y: i32, offset: Number) -> Row {
  // It's refused just when a sum is too large, and names the leftmost such pixel.
  claim succeeds == every sample in row.samples { can_move(sample, offset) }
  claim if fails pixel {
    pixel.y == y
      and (any sample in row.samples { sample.x == pixel.x and not can_move(sample, offset) })
      and every sample in row.samples { sample.x >= pixel.x or can_move(sample, offset) }
  }

  // Only depths change, and no sample is lost or added. Only a new tie can change their order.
  spec in_place = row.samples.map(sample => moved(sample, offset))
  claim if succeeds { is_permutation(result.samples, in_place) }
  claim if succeeds and makes_no_tie(row, offset) { identical(result.samples, in_place) }
  claim if offset == 0.0 { succeeds and identical(result, row) }

  // Whatever happens to the depths, the row still fits its file.
  claim every header: Header {
    if succeeds and header.fits_row(y, row) { header.fits_row(y, result) }
  }

  samples = row.samples.map(sample => {
    shift_sample(sample, offset) else fail TooLarge { x: sample.x, y }
  })

  prove identical(samples, in_place)

  // Rounding can make depths tie, and a row has to settle ties by the samples' other fields.
  shifted = Row(samples)
  prove if makes_no_tie(row, offset) { identical(shifted.samples, in_place) } by {
    stays_in_order(row, offset)
    rows.one_order(shifted.samples, in_place)
  }

  shifted
}

// Returns none if a sum is too large.
fn shift_sample(sample: Sample, offset: Number) -> Sample? {
  claim (result is not none) == can_move(sample, offset)
  claim if result is some(shifted) { identical(shifted, moved(sample, offset)) }
  claim if result is some(shifted) {
    identical(Sample { ..shifted, front: sample.front, back: sample.back }, sample)
  }

  claim if offset == 0.0 { result is some(shifted) and identical(shifted, sample) }

  front = try Number.of(sample.front + offset)
  back = try Number.of(sample.back + offset)
  Sample { ..sample, front, back }
}

spec fn can_move(sample: Sample, offset: Number) -> Bool {
  (sample.front + offset).is_finite() and (sample.back + offset).is_finite()
}

// A spec needs a value for every input, so a sample that can't move is left where it is.
spec fn moved(sample: Sample, offset: Number) -> Sample {
  if not can_move(sample, offset) { return sample }
  Sample { ..sample, front: sample.front + offset, back: sample.back + offset }
}

// The depths that put one sample before another in its pixel still differ after the shift.
spec fn makes_no_tie(row: Row, offset: Number) -> Bool {
  every later in 0..row.samples.size {
    every earlier in 0..later { stay_apart(row.samples[earlier], row.samples[later], offset) }
  }
}

spec fn stay_apart(a: Sample, b: Sample, offset: Number) -> Bool {
  if a.x != b.x { return true }
  if a.front != b.front { return a.front + offset != b.front + offset }
  a.back == b.back or a.back + offset != b.back + offset
}

proof fn stays_in_order(row: Row, offset: Number) {
  require makes_no_tie(row, offset), every sample in row.samples { can_move(sample, offset) }

  spec in_place = row.samples.map(sample => moved(sample, offset))
  claim rows.are_in_order(in_place)

  prove every later in 0..in_place.size {
    every earlier in 0..later { not (in_place[later] < in_place[earlier]) }
  } by {
    pair_stays_in_order(row.samples[earlier], row.samples[later], offset)
  }
}

proof fn pair_stays_in_order(a: Sample, b: Sample, offset: Number) {
  require not (b < a), can_move(a, offset), can_move(b, offset), stay_apart(a, b, offset)

  claim not (moved(b, offset) < moved(a, offset))

  sums_never_cross(a.front, b.front, offset)
  sums_never_cross(a.back, b.back, offset)
}

// Rounding may bring two depths together, but never takes the nearer one beyond the other.
proof fn sums_never_cross(near: Number, far: Number, offset: Number) {
  claim if near <= far { near + offset <= far + offset }
}
