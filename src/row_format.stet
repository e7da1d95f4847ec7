// A row as bytes. Every field is four bytes, little-endian.
//
//     the number of pixels that have samples
//     for each of them, from left to right: its x, and the cumulative count of samples
//     for each sample: its depth, its opacity, and a value for each channel
import ./numbers { Number, Opacity }
import ./rows { Row, Sample }

pub table Damage | message: LogLine {
  bad_counts     | "its counts don't match its samples"
  bad_number     | "a sample has an invalid number"
  out_of_order   | "its samples are out of order"
}

// `total` samples belong to the pixel in column x and to those on its left.
data Count { x: i32, total: Size }

// Pixel i owns the samples from `start_of(counts, i)` up to its total.
spec fn start_of(counts: [Count], i: Int) -> Int {
  if 0 < i <= counts.size { counts[i - 1].total } else { 0 }
}

// The counts share out all the samples, each to its own pixel, and list each pixel once.
spec fn counts_match(counts: [Count], samples: [Sample]) -> Bool {
  start_of(counts, counts.size) == samples.size
    and (every i in 1..counts.size { counts[i - 1].x < counts[i].x })
    and every i, count in counts {
      start_of(counts, i) < count.total <= samples.size
        and every at in start_of(counts, i)..count.total { samples[at].x == count.x }
    }
}

fn counts_of(row: Row) -> List<Count> {
  claim counts_match(result, row.samples)

  var counts = List<Count>()
  for at, sample in row.samples {
    invariant counts_match(counts, row.samples[..at])

    if counts.last()?.x == sample.x { _ = counts.pop() }
    counts.push(Count { x: sample.x, total: at + 1 })
  }

  counts
}

// The bytes start with exactly these counts.
spec fn has_counts(bytes: [u8], counts: [Count]) -> Bool {
  bytes.size >= 4 + 8 * counts.size
    and bytes.load_le32(0) == counts.size
    and every i, count in counts {
      i32.wrap(bytes.load_le32(4 + 8 * i)) == count.x and bytes.load_le32(8 + 8 * i) == count.total
    }
}

pub fn encode(row: Row, channel_count: u32) -> List<u8> {
  require every sample in row.samples { sample.color.size == channel_count }

  // The bytes hold the row's counts, and then as many samples as those add up to.
  spec counts = counts_of(row)
  claim has_counts(result, counts)
  claim result.size == 4 + 8 * counts.size + row.samples.size * (8 + 4 * channel_count)

  var out = counts_bytes(counts_of(row))
  for sample in row.samples { put_sample(edit out, sample) }

  out
}

fn counts_bytes(counts: [Count]) -> List<u8> {
  claim has_counts(result, counts) and result.size == 4 + 8 * counts.size

  var out = List<u8>()
  out.put_le32(u32(counts.size))
  for count in counts {
    out.put_le32(u32.wrap(count.x))
    out.put_le32(u32(count.total))
  }

  out
}

fn put_sample(edit out: List<u8>, sample: Sample) {
  claim out.starts_with(old out) and out.size == old out.size + 8 + 4 * sample.color.size

  out.put_le32(sample.depth.bits())
  out.put_le32(sample.opacity.bits())
  for value in sample.color { out.put_le32(value.bits()) }
}

pub fn decode(bytes: [u8], channel_count: u32) -> Row {
  // A row is accepted only if the counts in its bytes match its samples, with no bytes left over.
  claim if succeeds {
    any counts: List<Count> {
      has_counts(bytes, counts)
        and counts_match(counts, result.samples)
        and bytes.size == 4 + 8 * counts.size + result.samples.size * (8 + 4 * channel_count)
    }
  }

  pixel_count = bytes.le32(0) else fail Damage.bad_counts
  samples_at = 4 + 8 * Int(pixel_count)
  counts = read_counts(bytes.slice(4, samples_at) else fail Damage.bad_counts)
  samples = read_samples(bytes[samples_at..], counts, channel_count)
  Row.of_sorted(samples) else fail Damage.out_of_order
}

fn read_counts(bytes: [u8]) -> List<Count> {
  List.filled_by(bytes.size / 8, i => Count {
    x: i32.wrap(bytes.load_le32(8 * i)),
    total: bytes.load_le32(8 * i + 4),
  })
}

fn read_samples(bytes: [u8], counts: [Count], channel_count: u32) -> List<Sample> {
  claim if succeeds { counts_match(counts, result) }
  claim if succeeds { bytes.size == result.size * (8 + 4 * channel_count) }

  sample_size = 8 + 4 * Int(channel_count)
  var samples = List<Sample>(), rest = bytes
  for i, count in counts {
    invariant counts_match(counts[..i], samples)
    invariant bytes.size == samples.size * sample_size + rest.size

    if count.total <= samples.size or (i > 0 and count.x <= counts[i - 1].x) {
      fail Damage.bad_counts
    }

    while samples.size < count.total {
      if rest.size < sample_size { fail Damage.bad_counts }
      samples.push(read_sample(rest[..sample_size], count.x))
      rest = rest[sample_size..]
    }
  }

  if not rest.is_empty() { fail Damage.bad_counts }
  samples
}

fn read_sample(bytes: [u8], x: i32) -> Sample {
  require bytes.size >= 8

  depth = read_number(bytes, 0)
  opacity = Opacity.of(read_number(bytes, 4)) else fail Damage.bad_number
  color = List.filled_by(bytes.size / 4 - 2, channel => read_number(bytes, 8 + 4 * channel))
  Sample { x, depth, opacity, color }
}

fn read_number(bytes: [u8], at: Int) -> Number {
  Number.of(F32.from_bits(bytes.load_le32(at))) else fail Damage.bad_number
}
