// A row as bytes. Every field is four bytes, little-endian.
//
//     the number of pixels that have samples
//     for each of them, from left to right: its x, and the cumulative count of samples
//     for each sample: its depth, its opacity, and a value for each channel
//
// A row that has a thick sample starts with an extra 0, and each of its samples has a front and a
// back in place of a depth. No other row may. To a program from before thickness, that 0 is a row
// with no pixels and with bytes left over, which it refuses.
import ./numbers { Number, Opacity }
import ./rows { Row, Sample }

pub table Damage | message: LogLine {
  bad_counts     | "its counts don't match its samples"
  bad_number     | "a sample has an invalid number"
  bad_back       | "a sample's back is nearer than its front"
  needless_backs | "it stores backs, but has no thick sample"
  out_of_order   | "its samples are out of order"
}

// `total` samples belong to the pixel in column x and to those on its left.
data Count { x: i32, total: Size }

// Pixel i owns the samples from `start_of(counts, i)` up to its total.
spec fn start_of(counts: [Count], i: Int) -> Int {
  if 0 < i <= counts.size { counts[i - 1].total } else { 0 }
}

// The counts share out all the samples, each to its own pixel, and list each pixel once.
spec fn counts_match(counts: [Count], samples: [Sample]) -> Bool {
  start_of(counts, counts.size) == samples.size
    and (every i in 1..counts.size { counts[i - 1].x < counts[i].x })
    and every i, count in counts {
      start_of(counts, i) < count.total <= samples.size
        and every at in start_of(counts, i)..count.total { samples[at].x == count.x }
    }
}

fn counts_of(row: Row) -> List<Count> {
  claim counts_match(result, row.samples)

  var counts = List<Count>()
  for at, sample in row.samples {
    invariant counts_match(counts, row.samples[..at])

    if counts.last()?.x == sample.x { _ = counts.pop() }
    counts.push(Count { x: sample.x, total: at + 1 })
  }

  counts
}

// The bytes start with exactly these counts.
spec fn has_counts(bytes: [u8], counts: [Count]) -> Bool {
  bytes.size >= 4 + 8 * counts.size
    and bytes.load_le32(0) == counts.size
    and every i, count in counts {
      i32.wrap(bytes.load_le32(4 + 8 * i)) == count.x and bytes.load_le32(8 + 8 * i) == count.total
    }
}

spec fn number_bytes(number: Number) -> List<u8> {
  bits = number.bits()
  [u8.wrap(bits), u8.wrap(bits >> 8), u8.wrap(bits >> 16), u8.wrap(bits >> 24)]
}

spec fn stored_size(channel_count: Int, has_backs: Bool) -> Int {
  (if has_backs { 12 } else { 8 }) + 4 * channel_count
}

spec fn sample_bytes(sample: Sample, has_backs: Bool) -> List<u8> {
  claim result.size == stored_size(sample.color.size, has_backs)

  numbers_are_in_place(sample.color)
  number_bytes(sample.front)
    + (if has_backs { number_bytes(sample.back) } else { [] })
    + number_bytes(sample.opacity)
    + sample.color.flat_map(number_bytes)
}

spec fn samples_bytes(samples: [Sample], has_backs: Bool) -> List<u8> {
  samples.flat_map(sample => sample_bytes(sample, has_backs))
}

// The sample has a value for each channel, and has no thickness unless there's room for its back.
spec fn fits(sample: Sample, channel_count: Int, has_backs: Bool) -> Bool {
  sample.color.size == channel_count and (has_backs or sample.back == sample.front)
}

// The bytes are counts that match these samples, then the samples themselves, and nothing more.
spec fn is_laid_out(bytes: [u8], counts: [Count], samples: [Sample], has_backs: Bool) -> Bool {
  has_counts(bytes, counts)
    and counts_match(counts, samples)
    and bytes[4 + 8 * counts.size..] == samples_bytes(samples, has_backs)
}

// The bytes are this row's, apart from any extra 0.
spec fn is_body(bytes: [u8], row: Row, channel_count: Int, has_backs: Bool) -> Bool {
  (every sample in row.samples { fits(sample, channel_count, has_backs) })
    and any counts: List<Count> { is_laid_out(bytes, counts, row.samples, has_backs) }
}

// The bytes are this row's, in a file that has this many channels. This is what `encode` and
// `decode` promise, and the claims of their helpers are steps toward it.
pub spec fn stores(bytes: [u8], row: Row, channel_count: Int) -> Bool {
  if rows.are_points(row.samples) { return is_body(bytes, row, channel_count, has_backs: false) }
  bytes.size > 4
    and bytes.load_le32(0) == 0
    and is_body(bytes[4..], row, channel_count, has_backs: true)
}

// Every column, front, back, opacity and color reads back, bit for bit.
pub proof fn reads_back(row: Row, channel_count: u32) {
  require every sample in row.samples { sample.color.size == channel_count }

  claim if encode(row, channel_count) returns bytes { identical(decode(bytes, channel_count), row) }
}

// A program from before thickness writes and accepts just a body with no backs. A row of points is
// still written as that, and no thick row can be taken for one.
pub proof fn only_thick_rows_are_new(row: Row, channel_count: u32) {
  require every sample in row.samples { sample.color.size == channel_count }

  claim if encode(row, channel_count) returns bytes {
    if rows.are_points(row.samples) {
      is_body(bytes, row, channel_count, has_backs: false)
    } else {
      every other: Row { not is_body(bytes, other, channel_count, has_backs: false) }
    }
  }
}

pub fn encode(row: Row, channel_count: u32) -> List<u8> {
  require every sample in row.samples { sample.color.size == channel_count }

  claim stores(result, row, channel_count)

  if not row.has_thick_sample() { return encode_body(row, channel_count, has_backs: false) }
  concat([u32(0).le_bytes(), encode_body(row, channel_count, has_backs: true)])
}

fn encode_body(row: Row, channel_count: u32, has_backs: Bool) -> List<u8> {
  proved require every sample in row.samples { fits(sample, channel_count, has_backs) }

  claim is_body(result, row, channel_count, has_backs)

  var out = counts_bytes(counts_of(row))
  spec start = out
  for at, sample in row.samples {
    invariant out == start + samples_bytes(row.samples[..at], has_backs)

    put_sample(edit out, sample, has_backs)
  }

  out
}

fn counts_bytes(counts: [Count]) -> List<u8> {
  claim has_counts(result, counts) and result.size == 4 + 8 * counts.size

  var out = List<u8>()
  out.put_le32(u32(counts.size))
  for count in counts {
    out.put_le32(u32.wrap(count.x))
    out.put_le32(u32(count.total))
  }

  out
}

fn put_sample(edit out: List<u8>, sample: Sample, has_backs: Bool) {
  claim out == old out + sample_bytes(sample, has_backs)

  out.put_le32(sample.front.bits())
  if has_backs { out.put_le32(sample.back.bits()) }
  out.put_le32(sample.opacity.bits())
  for value in sample.color { out.put_le32(value.bits()) }
}

pub fn decode(bytes: [u8], channel_count: u32) -> Row {
  // The row is the one that the bytes store, and every stored row is accepted.
  claim if succeeds { stores(bytes, result, channel_count) }
  claim every row: Row {
    if stores(bytes, row, channel_count) { succeeds and identical(result, row) }
  }

  // A 0 with nothing after it is an empty row.
  has_backs = bytes.size > 4 and bytes.load_le32(0) == 0
  if not has_backs { return decode_body(bytes, channel_count, has_backs) }

  row = decode_body(bytes[4..], channel_count, has_backs)
  if not row.has_thick_sample() { fail Damage.needless_backs }
  row
}

fn decode_body(bytes: [u8], channel_count: u32, has_backs: Bool) -> Row {
  claim if succeeds { is_body(bytes, result, channel_count, has_backs) }
  claim every row: Row {
    if is_body(bytes, row, channel_count, has_backs) { succeeds and identical(result, row) }
  }

  pixel_count = bytes.le32(0) else fail Damage.bad_counts
  samples_at = 4 + 8 * Int(pixel_count)
  counts = read_counts(bytes.slice(4, samples_at) else fail Damage.bad_counts)
  prove every stored: List<Count> {
    if has_counts(bytes, stored) { stored == counts }
  }

  samples = read_samples(bytes[samples_at..], counts, channel_count, has_backs)
  Row.of_sorted(samples) else fail Damage.out_of_order
}

fn read_counts(bytes: [u8]) -> List<Count> {
  List.filled_by(bytes.size / 8, i => Count {
    x: i32.wrap(bytes.load_le32(8 * i)),
    total: bytes.load_le32(8 * i + 4),
  })
}

spec fn are_stored(
  bytes: [u8],
  counts: [Count],
  samples: [Sample],
  channel_count: Int,
  has_backs: Bool,
) -> Bool {
  counts_match(counts, samples)
    and bytes == samples_bytes(samples, has_backs)
    and every sample in samples { fits(sample, channel_count, has_backs) }
}

fn read_samples(bytes: [u8], counts: [Count], channel_count: u32, has_backs: Bool) -> List<Sample> {
  claim if succeeds { are_stored(bytes, counts, result, channel_count, has_backs) }
  claim every stored: List<Sample> {
    if are_stored(bytes, counts, stored, channel_count, has_backs) {
      succeeds and identical(result, stored)
    }
  }

  sample_size = color_offset(has_backs) + 4 * Int(channel_count)
  var samples = List<Sample>(), rest = bytes
  for i, count in counts {
    invariant counts_match(counts[..i], samples)
    invariant bytes == samples_bytes(samples, has_backs) + rest
    invariant every stored: List<Sample> {
      if are_stored(bytes, counts, stored, channel_count, has_backs) {
        samples.size <= stored.size and identical(samples, stored[..samples.size])
      }
    }

    if count.total <= samples.size or (i > 0 and count.x <= counts[i - 1].x) {
      fail Damage.bad_counts
    }

    while samples.size < count.total {
      // If the bytes store some samples, the next of them is at the start of the rest.
      prove every stored: List<Sample> {
        if are_stored(bytes, counts, stored, channel_count, has_backs) {
          samples.size < stored.size
            and stored[samples.size].x == count.x
            and fits(stored[samples.size], channel_count, has_backs)
            and sample_size <= rest.size
            and rest[..sample_size] == sample_bytes(stored[samples.size], has_backs)
        }
      }

      if rest.size < sample_size { fail Damage.bad_counts }
      samples.push(read_sample(rest[..sample_size], count.x, has_backs))
      rest = rest[sample_size..]
    }
  }

  if not rest.is_empty() { fail Damage.bad_counts }
  samples
}

fn color_offset(has_backs: Bool) -> Int {
  if has_backs { 12 } else { 8 }
}

fn read_sample(bytes: [u8], x: i32, has_backs: Bool) -> Sample {
  require bytes.size >= color_offset(has_backs)
  proved require bytes.size % 4 == 0

  claim if succeeds { result.x == x and bytes == sample_bytes(result, has_backs) }
  claim if succeeds { has_backs or result.back == result.front }
  claim every stored: Sample {
    if stored.x == x
        and bytes == sample_bytes(stored, has_backs)
        and (has_backs or stored.back == stored.front) {
      succeeds and identical(result, stored)
    }
  }

  front = read_number(bytes, 0)
  back = if has_backs { read_number(bytes, 4) } else { front }
  if back < front { fail Damage.bad_back }

  color_at = color_offset(has_backs)
  opacity = Opacity.of(read_number(bytes, color_at - 4)) else fail Damage.bad_number
  Sample { x, front, back, opacity, color: read_color(bytes[color_at..]) }
}

fn read_color(bytes: [u8]) -> List<Number> {
  proved require bytes.size % 4 == 0

  claim if succeeds { bytes == result.flat_map(number_bytes) }
  claim every stored: List<Number> {
    if bytes == stored.flat_map(number_bytes) { succeeds and identical(result, stored) }
  }

  color = List.filled_by(bytes.size / 4, channel => {
    prove every stored: List<Number> {
      if bytes == stored.flat_map(number_bytes) {
        channel < stored.size
          and bytes[4 * channel..4 * channel + 4] == number_bytes(stored[channel])
      }
    } by {
      numbers_are_in_place(stored)
    }

    read_number(bytes, 4 * channel)
  })

  proof numbers_fill(bytes, color)
  prove every stored: List<Number> {
    if bytes == stored.flat_map(number_bytes) { identical(color, stored) }
  } by {
    numbers_are_in_place(stored)
  }

  color
}

fn read_number(bytes: [u8], at: Int) -> Number {
  proved require 0 <= at <= bytes.size - 4

  claim if succeeds { bytes[at..at + 4] == number_bytes(result) }
  claim every stored: Number {
    if bytes[at..at + 4] == number_bytes(stored) { succeeds and identical(result, stored) }
  }

  Number.of(F32.from_bits(bytes.load_le32(at))) else fail Damage.bad_number
}

// ## Lemmas

// Each number has its own four bytes.
proof fn numbers_are_in_place(values: [Number]) {
  spec bytes = values.flat_map(number_bytes)
  claim bytes.size == 4 * values.size
  claim every i, value in values { bytes[4 * i..4 * i + 4] == number_bytes(value) }

  if values.size > 0 { numbers_are_in_place(values[..values.size - 1]) }
}

proof fn numbers_fill(bytes: [u8], values: [Number]) {
  require bytes.size == 4 * values.size
  require every i, value in values { bytes[4 * i..4 * i + 4] == number_bytes(value) }

  claim bytes == values.flat_map(number_bytes)

  if values.size > 0 {
    numbers_fill(bytes[..bytes.size - 4], values[..values.size - 1])
  }
}
