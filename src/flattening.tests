import ./color_table { cells }
import ./merging { merged }

fn sample(depth: Number, opacity: Opacity, red: Number) -> Sample {
  Sample { x: 0, front: depth, back: depth, opacity, color: [red] }
}

test "each layer shows through those in front of it" {
  expect cells([sample(1.0, 0.5, 0.25), sample(2.0, 0.75, 0.5)], 1) == "0.875000,0.500000"
}

test "a clear sample glows without covering anything" {
  expect cells([sample(1.0, 0.0, 3.0), sample(2.0, 1.0, 0.5)], 1) == "1.000000,3.500000"
}

test "smoke level with a wall shows over it, and only the first of two level walls shows" {
  row = Row([sample(1.0, 1.0, 0.75), sample(1.0, 1.0, 0.5), sample(1.0, 0.5, 0.125)])
  expect cells(row.samples, 1) == "1.000000,0.375000"
}

test "a sum may be too large for a 32-bit float, or too small to have a sign" {
  brightest = sample(1.0, 0.0, F32.max_value())
  expect cells([brightest, brightest], 1)
    == "0.000000,680564693277057719623408366969033850880.000000"
  expect cells([sample(1.0, 0.0, -1e-9)], 1) == "0.000000,0.000000"
}

test "discarding hidden samples doesn't change the color" (drawn: List<(Number, Opacity, Number)>) {
  samples = drawn.map(((depth, opacity, red)) => sample(depth, opacity, red))
  expect cells(merged(samples).samples, 1) == cells(Row(samples).samples, 1)
}

test "mixing points just stacks them" (drawn: List<(Number, Opacity, Number)>) {
  points = Row(drawn.map(((depth, opacity, red)) => sample(depth, opacity, red))).samples
  expect mixed(points, 1) == stacked(points, 1)
}

// ## Thick samples

fn thick(a: Number, b: Number, opacity: Opacity, red: Number) -> Sample {
  Sample { x: 0, front: min(a, b), back: max(a, b), opacity, color: [red] }
}

test "a thick sample alone flattens to its own values" (
  a: Number,
  b: Number,
  opacity: Opacity,
  red: Number,
) {
  expect cells([thick(a, b, opacity, red)], 1) == cells([sample(a, opacity, red)], 1)
}

test "a card that moves through smoke doesn't pop" {
  smoke = thick(10.0, 15.0, 0.5, 0.0)
  expect cells([smoke, sample(12.4, 1.0, 1.0)], 1) == "1.000000,0.716978"
  expect cells([smoke, sample(12.6, 1.0, 1.0)], 1) == "1.000000,0.697372"
}

test "thickness doesn't change the opacity" (drawn: List<(Number, Number, Opacity)>) {
  clouds = Row(drawn.map(((a, b, opacity)) => thick(a, b, opacity, 0.0)))
  points = Row(clouds.samples.map(cloud => Sample { ..cloud, back: cloud.front }))
  expect flattened(clouds.samples, 1)
    .opacity()
    .is_near(flattened(points.samples, 1).opacity(), 1e-12)
}

test "discarding changes no bit of a pixel with thick samples" (
  drawn: List<(Number, Number, Opacity, Number)>,
) {
  samples = drawn.map(((a, b, opacity, red)) => thick(a, b, opacity, red))
  expect flattened(merged(samples).samples, 1) == composite_of(Row(samples).samples, 1)
}
