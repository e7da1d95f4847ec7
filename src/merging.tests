import ./rows { sample, thick }

// Merges samples that have one channel. The test runs twice: with them all in one file, and with a
// file for each.
pub fn merged(samples: [Sample]) -> Row {
  channels: List<Text> = ["R"]
  files: List<Row> = if each(true, false) { [Row(samples)] } else { samples.map(one => Row([one])) }
  merge_parts(files.map(row => Part { channels, row }), channels)
}

test "a wall hides what's behind it, but not what's in front of it or level with it" {
  kept: List<Sample> = [sample(1.0, 0.5), sample(2.0, 0.5), sample(2.0, 1.0), sample(2.0, 1.0, 0.5)]
  expect merged([sample(2.0000002, 0.5), sample(7.0, 1.0)] + kept).samples == kept
}

test "a wall hides nothing in the next pixel" {
  samples: List<Sample> = [sample(1.0, 1.0), sample(2.0, 1.0, x: 1)]
  expect merged(samples).samples == samples
}

test "what's nearly opaque hides nothing, even in many layers" {
  samples = List.filled(100, sample(1.0, 0.99999994)) + [sample(2.0, 1.0)]
  expect merged(samples).samples == samples
}

test "an empty row stays empty" { expect merged([]).samples.is_empty() }

test "smoke that runs on behind a wall is kept whole" {
  kept: List<Sample> = [thick(10.0, 20.0, 0.75), sample(15.0, 1.0), thick(15.0, 30.0, 0.5)]
  expect merged([thick(16.0, 18.0, 0.5)] + kept).samples == kept
}

test "a thick wall hides whatever starts beyond its front, even inside it" {
  kept: List<Sample> = [thick(5.0, 7.0, 0.5), thick(5.0, 9.0, 1.0), thick(5.0, 12.0, 0.25)]
  expect merged([sample(7.0, 1.0), thick(5.0000005, 6.0, 0.5)] + kept).samples == kept
}
