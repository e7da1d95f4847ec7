type Column = Int where 0 <= it <= 5000
type SampleCount = Int where 0 <= it <= 1500

// A save only notices a signal between pieces.
test "a piece takes little work, apart from its last pixel" (pixels: [(Column, SampleCount); 5]) {
  header = Header(headers.Rectangle { left: 0, top: 0, right: 5000, bottom: 0 }, ["R"])
  row = Row(pixels.flat_map(((x, count)) => {
    List.filled(count, Sample { x: i32(x), front: 1.0, back: 1.0, opacity: 0.0, color: [1.0] })
  }))

  var pieces = List<Text>()
  write_row(header, 0, row, each(true, false), piece => pieces.push(piece.utf8_lossy()))
  expect not pieces.is_empty()

  var total = 0.0
  for piece in pieces {
    // Each pixel's red is the number of its samples.
    counts = piece.lines().filter_map(line => line.split(',').last()?.to_float())
    expect counts.size < 1000 and counts.sum() - (counts.last() else 0.0) < 1000.0
    total += counts.sum()
  }

  expect total == F64(row.samples.size)
}
