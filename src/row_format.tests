const half = 0x3f00_0000
const one = 0x3f80_0000
const two = 0x4000_0000

fn words(values: [u32]) -> List<u8> { values.flat_map(value => copy value.le_bytes()[..]) }

test "the format, worked by hand" {
  row = Row([
    Sample { x: -1, front: 1.0, back: 1.0, opacity: 0.5, color: [2.0] },
    Sample { x: -1, front: 2.0, back: 2.0, opacity: 1.0, color: [0.0] },
    Sample { x: 7, front: 0.5, back: 0.5, opacity: 0.0, color: [1.0] },
  ])
  bytes = words([2, 0xffff_ffff, 2, 7, 3, one, half, two, two, one, 0, half, 0, one])
  expect encode(row, 1) == bytes
  expect decode(bytes, 1) == row
}

test "any row reads back" (drawn: List<(i8, Number, Opacity, Number, Number)>) {
  row = Row(drawn.map(((x, depth, opacity, a, b)) => Sample {
    x,
    front: depth,
    back: depth,
    opacity,
    color: [a, b],
  }))

  expect decode(encode(row, 2), 2) == row
}

test "counts that don't match the samples are refused" {
  samples = words([one, half, two, half])
  expect decode(words([2, 5, 1, 6, 2]) + samples, 0).samples.size == 2

  expect decode(words([1, 5, each(0, 1, 3, 0xffff_ffff)]) + samples, 0) fails :bad_counts
  expect decode(words([each(0, 9, 0xffff_ffff)]) + samples, 0) fails :bad_counts
}

test "a row that's cut short anywhere, or has bytes left over, is refused" {
  good = words([2, 5, 1, 6, 2, one, half, two, two, half, one])
  expect decode(good, 1).samples.size == 2

  for size in 0..good.size { expect decode(good[..size], 1) fails :bad_counts }
  expect decode(good + List.filled(each(1, 4, 12), u8(0)), 1) fails :bad_counts
}

test "a pixel that's empty, repeated or out of place is refused" {
  samples = words([one, half, two, half])
  expect decode(words([2, 5, each(0, 2), 6, 2]) + samples, 0) fails :bad_counts
  expect decode(words([2, 5, 1, each(4, 5), 2]) + samples, 0) fails :bad_counts
}

test "samples that run from far to near are refused" {
  expect decode(words([1, 5, 2, two, half, one, half]), 0) fails :out_of_order
}

test "NaN, infinity, negative zero and an opacity above 1 are refused" {
  bad: u32 = each(0x7fc0_0000, 0x7f80_0000, 0x8000_0000)
  expect decode(words([1, 5, 1, bad, half, one]), 1) fails :bad_number
  expect decode(words([1, 5, 1, one, half, bad]), 1) fails :bad_number
  expect decode(words([1, 5, 1, one, two, one]), 1) fails :bad_number
}

test "a row with a changed word is refused, or is just what those bytes mean" (at: u8, word: u32) {
  var values: List<u32> = [2, 5, 2, 7, 3, one, half, two, two, one, 0, half, 0, one]
  values[Int(at) % values.size] = word
  row = decode(words(values), 1) catch _ { return }
  expect encode(row, 1) == words(values)
}

// ## Rows with a thick sample

// In column 5, a point at 0.5 and smoke from 1 to 2, with one channel.
const thick_words: List<u32> = [0, 1, 5, 2, half, half, one, two, one, two, half, one]

test "the format of a thick row, worked by hand" {
  row = Row([
    Sample { x: 5, front: 0.5, back: 0.5, opacity: 1.0, color: [2.0] },
    Sample { x: 5, front: 1.0, back: 2.0, opacity: 0.5, color: [1.0] },
  ])
  expect encode(row, 1) == words(thick_words)
  expect decode(words(thick_words), 1) == row
}

test "any thick row reads back" (drawn: List<(i8, Number, Number, Opacity, Number)>) {
  row = Row(drawn.map(((x, a, b, opacity, red)) => Sample {
    x,
    front: min(a, b),
    back: max(a, b),
    opacity,
    color: [red],
  }))

  expect decode(encode(row, 1), 1) == row
}

test "an empty row isn't taken for a thick one" {
  expect encode(Row([]), 1) == words([0])
  expect decode(words([0]), 1).samples.is_empty()
}

test "a back that's invalid, nearer than its front or out of order is refused" {
  bad: u32 = each(0x7fc0_0000, 0x7f80_0000, 0x8000_0000)
  expect decode(words([0, 1, 5, 1, 0, bad, half]), 0) fails :bad_number
  expect decode(words([0, 1, 5, 1, two, one, half]), 0) fails :bad_back
  expect decode(words([0, 1, 5, 2, 0, two, half, 0, one, one]), 0) fails :out_of_order
}

test "a row of points that stores backs is refused" {
  expect decode(words([0, 1, 5, 1, one, one, half]), 0) fails :needless_backs
  expect decode(words([0, 0]), 0) fails :needless_backs
}

test "a thick row whose counts don't match its bytes is refused" {
  good = words(thick_words)
  for size in 5..good.size { expect decode(good[..size], 1) fails :bad_counts }
  expect decode(good + List.filled(each(1, 4, 16), u8(0)), 1) fails :bad_counts
  expect decode(good[4..], 1) fails _
}

test "a thick row with a changed word is refused, or is just what those bytes mean" (
  at: u8,
  word: u32,
) {
  var values = copy thick_words
  values[Int(at) % values.size] = word
  row = decode(words(values), 1) catch _ { return }
  expect encode(row, 1) == words(values)
}
