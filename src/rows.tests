fn sample(depth: Number, opacity: Opacity, red: Number = 0.0, x: i32 = 0) -> Sample {
  Sample { x, front: depth, back: depth, opacity, color: [red] }
}

fn thick(front: Number, back: Number, opacity: Opacity) -> Sample {
  Sample { x: 0, front, back, opacity, color: [0.0] }
}

// What a merge makes of one file's samples.
pub fn merge(samples: [Sample]) -> Row {
  var walls = Walls(), row = Row(samples)
  walls.add(samples)
  row.discard_behind(walls)
  row
}

test "samples are ordered by column, depth, opacity and then color" {
  in_order: List<Sample> = [
    sample(9.0, 0.5, x: -1),
    sample(-2.0, 0.5),
    sample(3.0, 0.25, 0.75),
    sample(3.0, 0.5, 0.125),
    sample(3.0, 0.5, 0.25),
    sample(10.0, 0.0),
  ]
  expect Row(in_order.reversed()).samples == in_order
  expect Row.of_sorted(in_order)?.samples == in_order
  expect Row.of_sorted(in_order.reversed()) is none
}

test "a wall hides what's behind it, but not what's in front of it or level with it" {
  kept: List<Sample> = [sample(1.0, 0.5), sample(2.0, 0.5), sample(2.0, 1.0), sample(2.0, 1.0, 0.5)]
  expect merge([sample(2.0000002, 0.5), sample(7.0, 1.0)] + kept).samples == kept
}

test "a wall hides nothing in the next pixel" {
  samples: List<Sample> = [sample(1.0, 1.0), sample(2.0, 1.0, x: 1)]
  expect merge(samples).samples == samples
}

test "what's nearly opaque hides nothing, even in many layers" {
  samples = List.filled(100, sample(1.0, 0.99999994)) + [sample(2.0, 1.0)]
  expect merge(samples).samples == samples
}

test "an empty row stays empty" { expect merge([]).samples.is_empty() }

test "the back counts after the front, and before the opacity" {
  in_order: List<Sample> = [
    thick(4.0, 99.0, 1.0),
    sample(5.0, 1.0),
    thick(5.0, 9.0, 0.5),
    thick(5.0, 9.0, 1.0),
    thick(5.0, 12.0, 0.25),
  ]
  expect Row(in_order.reversed()).samples == in_order
}

test "smoke that runs on behind a wall is kept whole" {
  kept: List<Sample> = [thick(10.0, 20.0, 0.75), sample(15.0, 1.0), thick(15.0, 30.0, 0.5)]
  expect merge([thick(16.0, 18.0, 0.5)] + kept).samples == kept
}

test "a thick wall hides whatever starts beyond its front, even inside it" {
  kept: List<Sample> = [thick(5.0, 7.0, 0.5), thick(5.0, 9.0, 1.0), thick(5.0, 12.0, 0.25)]
  expect merge([sample(7.0, 1.0), thick(5.0000005, 6.0, 0.5)] + kept).samples == kept
}
