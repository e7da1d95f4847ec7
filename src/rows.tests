pub fn sample(depth: Number, opacity: Opacity, red: Number = 0.0, x: i32 = 0) -> Sample {
  Sample { x, front: depth, back: depth, opacity, color: [red] }
}

pub fn thick(front: Number, back: Number, opacity: Opacity) -> Sample {
  Sample { x: 0, front, back, opacity, color: [0.0] }
}

test "samples are ordered by column, depth, opacity and then color" {
  in_order: List<Sample> = [
    sample(9.0, 0.5, x: -1),
    sample(-2.0, 0.5),
    sample(3.0, 0.25, 0.75),
    sample(3.0, 0.5, 0.125),
    sample(3.0, 0.5, 0.25),
    sample(10.0, 0.0),
  ]
  expect Row(in_order.reversed()).samples == in_order
  expect Row.of_sorted(in_order)?.samples == in_order
  expect Row.of_sorted(in_order.reversed()) is none
}

test "the back counts after the front, and before the opacity" {
  in_order: List<Sample> = [
    thick(4.0, 99.0, 1.0),
    sample(5.0, 1.0),
    thick(5.0, 9.0, 0.5),
    thick(5.0, 9.0, 1.0),
    thick(5.0, 12.0, 0.25),
  ]
  expect Row(in_order.reversed()).samples == in_order
}
