import ./numbers { Opacity }
import ./rows { Row }

fn sample(front: Number, back: Number, opacity: Opacity) -> Sample {
  Sample { x: 0, front, back, opacity, color: [] }
}

fn expect_shares(pixel: [Sample], expected: [F64]) {
  shares = shares_of(pixel)
  expect shares.size == expected.size
  for at, share in shares { expect share.is_near(expected[at], 1e-9) }
}

test "all of a sample shows if it's alone" (a: Number, b: Number, opacity: Opacity) {
  expect shares_of([sample(min(a, b), max(a, b), opacity)]) == [1.0]
}

test "a card halfway through smoke is behind half of it" {
  expect_shares([sample(10.0, 20.0, 0.75), sample(15.0, 15.0, 1.0)], [2.0 / 3.0, 0.5])
  expect_shares([sample(10.0, 20.0, 0.75), sample(15.0, 15.0, 0.5)], [5.0 / 6.0, 0.5])
}

test "two clouds in one place mix" {
  expect_shares([sample(1.0, 2.0, 0.5), sample(1.0, 2.0, 0.5)], [0.75, 0.75])
}

test "clouds that touch or lie apart stack" {
  expect_shares([sample(1.0, 2.0, 0.75), sample(each(2.0, 3.0), 4.0, 0.5)], [1.0, 0.25])
}

test "a thick wall is a point at its front, even to smoke that's stored before it" {
  pixel = [
    sample(5.0, 5.0, 0.5),
    sample(5.0, 7.0, 0.5),
    sample(5.0, 9.0, 1.0),
    sample(5.0, 12.0, 0.0),
  ]
  expect_shares(pixel, [1.0, 0.0, 0.5, 0.0])
}

test "a glow or the faintest smoke shows as far as a wall" {
  expect_shares([sample(0.0, 4.0, each(0.0, 1e-45, 1e-30)), sample(1.0, 1.0, 1.0)], [0.25, 1.0])
}

test "the thinnest range may be inside the widest" {
  opacity: Opacity = each(0.0, 1e-30, 0.5, 0.99999994)
  pixel = [sample(F32.min_value(), F32.max_value(), 0.75), sample(0.0, 1e-45, opacity)]
  expect_shares(pixel, [(2.0 + (1.0 - F64(opacity))) / 3.0, 0.5])
}

// White smoke has a color that equals its opacity, so it has to flatten to one that does too.
test "no light is lost or made up" (drawn: List<(Number, Number, Opacity)>) {
  pixel = Row(drawn.map(((a, b, opacity)) => sample(min(a, b), max(a, b), opacity))).samples
  var white = 0.0, clear = 1.0
  for at, share in shares_of(pixel) {
    expect 0.0 <= share <= 1.0 + 1e-9
    white += share * pixel[at].opacity
    clear *= 1.0 - F64(pixel[at].opacity)
  }

  expect white.is_near(1.0 - clear, 1e-9)
}
