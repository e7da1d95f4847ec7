import ./numbers { Opacity }

fn point(depth: Number, opacity: Opacity = 0.5, red: Number = 0.0, x: i32 = 0) -> Sample {
  Sample { x, front: depth, back: depth, opacity, color: [red] }
}

fn thick(front: Number, back: Number, opacity: Opacity = 0.5, x: i32 = 0) -> Sample {
  Sample { x, front, back, opacity, color: [0.0] }
}

fn after_shift(samples: List<Sample>, offset: Number) -> List<Sample> {
  shift_row(Row(samples), 7, offset).samples
}

test "fronts and backs move farther or nearer, even past 0" {
  expect after_shift([thick(10.0, 20.0)], 2.5) == [thick(12.5, 22.5)]
  expect after_shift([thick(10.0, 20.0)], -10.0) == [thick(0.0, 10.0)]
  expect after_shift([thick(10.0, 20.0)], -25.0) == [thick(-15.0, -5.0)]
}

test "hidden and identical samples are all kept" {
  expect after_shift([point(1.0, 1.0, 0.25), point(2.0), point(2.0)], 1.0)
    == [point(2.0, 1.0, 0.25), point(3.0), point(3.0)]
}

test "a sum that's halfway between two floats goes to the even one" {
  expect after_shift([thick(16777216.0, 16777218.0)], 1.0) == [thick(16777216.0, 16777220.0)]
  expect after_shift([thick(-16777218.0, -16777216.0)], -1.0) == [thick(-16777220.0, -16777216.0)]
}

test "the smallest floats add up exactly, and cancel to a positive zero" {
  expect after_shift([thick(1e-45, 3e-45)], 1e-45) == [thick(3e-45, 4e-45)]
  expect after_shift([point(-1e-45)], 1e-45)[0].front.bits() == 0
}

test "a thin sample may round to a point" {
  expect after_shift([thick(1.0, 1.00001)], 1000.0) == [point(1001.0)]
}

test "fronts that come to tie are settled by back, opacity and then color" {
  expect after_shift([thick(1.0, 9.0), thick(1.00001, 5.0)], 1000.0)
    == [thick(1001.0, 1005.0), thick(1001.0, 1009.0)]
  expect after_shift([point(1.0, 1.0), point(1.00001, 0.5)], 1000.0)
    == [point(1001.0, 0.5), point(1001.0, 1.0)]
  expect after_shift([point(1.0, red: 2.0), point(1.00001, red: 1.0)], 1000.0)
    == [point(1001.0, red: 1.0), point(1001.0, red: 2.0)]
}

test "backs that come to tie are settled by opacity" {
  expect after_shift([thick(0.0, 1.0, 0.75), thick(0.0, 1.00001, 0.25)], 1000.0)
    == [thick(1000.0, 1001.0, 0.25), thick(1000.0, 1001.0, 0.75)]
}

test "the leftmost pixel with a front or a back that's too large is named" {
  samples: List<Sample> = [
    point(5.0, x: -1),
    thick(1.0, 3e38, x: 2),
    thick(-3e38, 1.0, x: 3),
    thick(-3e38, 3e38, x: 4),
  ]
  expect after_shift(samples, 1e38) fails TooLarge { x: 2, y: 7 }
  expect after_shift(samples, -1e38) fails TooLarge { x: 3, y: 7 }
}

// Half of the step beyond the largest float is 2^103, or 1.0141205e31.
test "a sum that rounds back to the largest float isn't too large" {
  expect after_shift([point(3.4028235e38)], 1.0141204e31) == [point(3.4028235e38)]
  expect after_shift([point(3.4028235e38)], 1.0141205e31) fails TooLarge { x: 0, y: 7 }
}

// 64 bits are so many more than 32 that rounding to them first can't change the nearest sum.
test "any sum is the nearest float, or is too large" (drawn: Number, offset: Number) {
  depth: Number = each(drawn, 3.4028235e38, -3.4028235e38)
  sum = F64(depth) + F64(offset)
  if sum.abs() < F64(F32.max_value()) + F64(2).powi(103) {
    expect after_shift([point(depth)], offset)[0].front.bits() == F32(sum).bits()
  } else {
    expect after_shift([point(depth)], offset) fails TooLarge { x: 0, y: 7 }
  }
}
