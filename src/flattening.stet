// Flattens deep pixels to one color each, by adding up what shows of each sample.
import ./numbers { Number, Opacity }
import ./rows { Row, Sample }
import ./showing { shares_of }

const negative_zero_bits = 0x8000_0000_0000_0000

// The samples of a pixel so far, from near to far. `showing` is how much would show through
// all of them.
pub type Composite { pub readonly showing: F64, pub readonly color: List<F64> }
  claim 0.0 <= @showing <= 1.0
  // Adding 0 would change a negative zero.
  claim every value in @color { value.bits() != negative_zero_bits }

fn Composite.new(channel_count: Size) -> Composite {
  Composite { showing: 1.0, color: List.filled(channel_count, 0.0) }
}

fn Composite.add(edit self, sample: Sample, share: F64) {
  require sample.color.size == @color.size

  // Nothing shows through an opaque sample, and what doesn't show changes nothing.
  claim if sample.opacity == 1.0 { @showing == 0.0 }
  claim if old @showing == 0.0 and share == 0.0 { identical(self, old self) }

  for channel, value in sample.color { @color[channel] += share * value }
  @showing *= 1.0 - F64(sample.opacity)
}

pub fn Composite.opacity(self) -> F64 { 1.0 - @showing }

// How much shows through these samples.
spec fn showing_after(pixel: [Sample]) -> F64 {
  claim 0.0 <= result <= 1.0
  claim if any sample in pixel { sample.opacity == 1.0 } { result == 0.0 }

  last = pixel.last() else return 1.0
  showing_after(pixel[..pixel.size - 1]) * (1.0 - F64(last.opacity))
}

// What these samples add up to in one channel.
spec fn value_after(pixel: [Sample], channel: Int) -> F64 {
  claim result.bits() != negative_zero_bits

  last = pixel.last() else return 0.0
  nearer = pixel[..pixel.size - 1]
  value_after(nearer, channel) + showing_after(nearer) * F64(last.color.get(channel) else 0.0)
}

spec fn is_flattened(composite: Composite, pixel: [Sample]) -> Bool {
  identical(composite.showing, showing_after(pixel))
    and every channel, value in composite.color { identical(value, value_after(pixel, channel)) }
}

spec fn in_sight(pixel: [Sample]) -> [Sample] {
  wall = pixel.find_where(sample => sample.opacity == 1.0) else return pixel
  pixel[..wall + 1]
}

pub fn flattened(pixel: [Sample], channel_count: Size) -> Composite {
  claim result.color.size == channel_count

  // The opacity comes from the samples' opacities alone, however thick they are.
  claim identical(result.showing, showing_after(pixel))

  // Points are just laid over one another.
  claim if rows.are_points(pixel) { is_flattened(result, pixel) }

  seen = up_to_wall(pixel)
  prove every channel in 0..channel_count {
    identical(value_after(seen, channel), value_after(pixel, channel))
  } by {
    rest_adds_nothing(pixel, channel)
  }

  proof rest_adds_nothing(pixel, 0)
  composite_of(seen, channel_count)
}

// Nothing that's stored after the first opaque sample can show.
fn up_to_wall(pixel: [Sample]) -> [Sample] {
  claim identical(result, in_sight(pixel))

  wall = pixel.find_where(sample => sample.is_opaque()) else return pixel
  pixel[..wall + 1]
}

fn composite_of(pixel: [Sample], channel_count: Size) -> Composite {
  if pixel.any(sample => sample.is_thick()) { return mixed(pixel, channel_count) }
  stacked(pixel, channel_count)
}

fn mixed(pixel: [Sample], channel_count: Size) -> Composite {
  claim result.color.size == channel_count and identical(result.showing, showing_after(pixel))

  shares = shares_of(pixel)
  var composite = Composite(channel_count)
  for at, sample in pixel {
    invariant identical(composite.showing, showing_after(pixel[..at]))

    composite.add(sample, shares[at])
  }

  composite
}

// For points, this gives the same answer as `mixed`, and is quicker.
fn stacked(points: [Sample], channel_count: Size) -> Composite {
  claim result.color.size == channel_count and is_flattened(result, points)

  var composite = Composite(channel_count)
  for at, sample in points {
    invariant composite.color.size == channel_count and is_flattened(composite, points[..at])

    composite.add(sample, composite.showing)
  }

  composite
}

// A pixel flattens to the same bits whether or not its row has been merged.
pub proof fn discarding_changes_nothing(
  samples: List<Sample>,
  merged: Row,
  x: i32,
  channel_count: Size,
) {
  require merged.is_merge_of(samples)

  spec whole = Row(samples).samples.filter(sample => sample.x == x)
  spec kept = merged.samples.filter(sample => sample.x == x)
  claim if flattened(whole, channel_count) returns was
      and flattened(kept, channel_count) returns now {
    identical(now, was)
  }

  rows.hidden_come_after_a_wall(samples, merged, x)
  hidden_are_out_of_sight(whole, samples)
}

// Formats a number that was worked out, as opposed to one that was stored.
pub fn six_places(value: F64) -> Text {
  text = value.to_fixed(6)
  if text == "-0.000000" { "0.000000" } else { text }
}

// ## Lemmas

proof fn nothing_shows(showing: F64, opacity: Opacity, sum: F64, value: Number) {
  require showing == 0.0, sum.bits() != negative_zero_bits

  claim identical(showing * (1.0 - F64(opacity)), showing)
  claim identical(sum + showing * F64(value), sum)
}

proof fn rest_adds_nothing(pixel: [Sample], channel: Int) {
  claim identical(showing_after(in_sight(pixel)), showing_after(pixel))
  claim identical(value_after(in_sight(pixel), channel), value_after(pixel, channel))

  if pixel.last() is some(last) and in_sight(pixel).size < pixel.size {
    spec nearer = pixel[..pixel.size - 1]
    rest_adds_nothing(nearer, channel)
    nothing_shows(
      showing_after(nearer),
      last.opacity,
      value_after(nearer, channel),
      last.color.get(channel) else 0.0,
    )
  }
}

proof fn hidden_are_out_of_sight(pixel: [Sample], all: [Sample]) {
  require rows.walls_come_first(pixel, all)

  spec kept = pixel.filter(sample => not rows.is_hidden(sample, all))
  claim identical(in_sight(kept), in_sight(pixel))

  // A hidden sample comes after a wall, so none of those up to the first wall is hidden.
  spec seen = in_sight(pixel)
  prove identical(seen.filter(sample => not rows.is_hidden(sample, all)), seen)
}
