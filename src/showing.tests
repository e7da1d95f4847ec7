import ./numbers { Opacity }
import ./rows { Row }

fn sample(front: Number, back: Number, opacity: Opacity) -> Sample {
  Sample { x: 0, front, back, opacity, color: [] }
}

fn expect_shares(pixel: [Sample], expected: [F64]) {
  shares = shares_of(pixel)
  expect shares.size == expected.size
  for at, share in shares { expect share.is_near(expected[at], 1e-9) }
}

test "all of a sample shows if it's alone" (a: Number, b: Number, opacity: Opacity) {
  expect shares_of([sample(min(a, b), max(a, b), opacity)]) == [1.0]
}

test "a card halfway through smoke is behind half of it" {
  expect_shares([sample(10.0, 20.0, 0.75), sample(15.0, 15.0, 1.0)], [2.0 / 3.0, 0.5])
  expect_shares([sample(10.0, 20.0, 0.75), sample(15.0, 15.0, 0.5)], [5.0 / 6.0, 0.5])
}

test "two clouds in one place mix" {
  expect_shares([sample(1.0, 2.0, 0.5), sample(1.0, 2.0, 0.5)], [0.75, 0.75])
}

test "clouds that touch or lie apart stack" {
  expect_shares([sample(1.0, 2.0, 0.75), sample(each(2.0, 3.0), 4.0, 0.5)], [1.0, 0.25])
}

test "a thick wall is a point at its front, even to smoke that's stored before it" {
  pixel = [
    sample(5.0, 5.0, 0.5),
    sample(5.0, 7.0, 0.5),
    sample(5.0, 9.0, 1.0),
    sample(5.0, 12.0, 0.0),
  ]
  expect_shares(pixel, [1.0, 0.0, 0.5, 0.0])
}

test "a glow or the faintest smoke shows as far as a wall" {
  expect_shares([sample(0.0, 4.0, each(0.0, 1e-45, 1e-30)), sample(1.0, 1.0, 1.0)], [0.25, 1.0])
}

test "the thinnest range may be inside the widest" {
  opacity: Opacity = each(0.0, 1e-30, 0.5, 0.99999994)
  pixel = [sample(F32.min_value(), F32.max_value(), 0.75), sample(0.0, 1e-45, opacity)]
  expect_shares(pixel, [(2.0 + (1.0 - F64(opacity))) / 3.0, 0.5])
}

// White smoke has a color that equals its opacity, so it has to flatten to one that does too.
test "no light is lost or made up" (drawn: List<(Number, Number, Opacity)>) {
  pixel = Row(drawn.map(((a, b, opacity)) => sample(min(a, b), max(a, b), opacity))).samples
  var white = 0.0, clear = 1.0
  for at, share in shares_of(pixel) {
    expect 0.0 <= share <= 1.0 + 1e-9
    white += share * pixel[at].opacity
    clear *= 1.0 - F64(pixel[at].opacity)
  }

  expect white.is_near(1.0 - clear, 1e-9)
}

// ## A plain model, on the most extreme numbers

const depths: List<Number> = [
  -3.4e38, -1e20, -1.0, -1e-45, 0.0, 1e-45, 1e-20, 1.0, 1.0000001, 3.4e38,
]

const opacities: List<Opacity> = [0.0, 1e-45, 1e-30, 1e-12, 1e-7, 0.1, 0.5, 0.9, 0.99999994, 1.0]

type Pick = Int where 0 <= it <= 9

fn acts_as_point(layer: Sample) -> Bool { layer.back == layer.front or layer.opacity == 1.0 }

// The opacity and color of a stretch, if only the sample at `lit` has any color.
fn stretch(pixel: [Sample], lit: Int, near: F64, far: F64) -> (F64, F64) {
  var density = 0.0, light = 0.0
  for at, layer in pixel {
    if acts_as_point(layer) or near < layer.front or far > layer.back { continue }
    a = F64(layer.opacity)
    d = -(-a).log1p()
    fraction = (far - near) / (F64(layer.back) - F64(layer.front))
    density += fraction * d
    if at == lit {
      light = fraction * (if a == 0.0 { 1.0 } else { d / a })
    }
  }

  opacity = -(-density).expm1()
  (opacity, if density == 0.0 { light } else { light * opacity / density })
}

// The pixel's color if the sample at `lit` has a color of 1, painted from far to near.
fn painted(pixel: [Sample], lit: Int) -> F64 {
  var cuts = (pixel.map(layer => layer.front) + pixel.map(layer => layer.back)).sorted()
  cuts.dedup()

  var total = 0.0
  for i, cut in reverse cuts {
    if cuts.get(i + 1) is some(next) {
      (opacity, color) = stretch(pixel, lit, cut, next)
      total = color + (1.0 - opacity) * total
    }

    for at, layer in reverse pixel {
      if acts_as_point(layer) and layer.front == cut {
        total = (if at == lit { 1.0 } else { 0.0 }) + (1.0 - F64(layer.opacity)) * total
      }
    }
  }

  total
}

test "extreme opacities and ranges match the model" (drawn: List<(Pick, Pick, Pick)>) {
  pixel = Row(
    drawn.map(((a, b, c)) => sample(depths[min(a, b)], depths[max(a, b)], opacities[c]))
  ).samples
  expect_shares(pixel, List.filled_by(pixel.size, lit => painted(pixel, lit)))
}
