// A row of deep pixels: the order of its samples, and which of them a merge discards.
import ./numbers { Number, Opacity }

// One layer of the pixel in column x. `color` has a value for each of the image's channels, already
// multiplied by the opacity. A thick sample fills the depths from `front` to `back` evenly, and its
// opacity and color are those of that whole range. A point's front and back are equal.
pub data Sample { x: i32, front: Number, back: Number, opacity: Opacity, color: List<Number> }
  where front <= back

// Samples are ordered by their fields, from first to last. Every field counts, so only identical
// samples tie, and where a sample came from can't affect its place.
Sample is Ordered

fn comes_before(a: Sample, b: Sample) -> Bool { a < b }

pub fn Sample.is_opaque(self) -> Bool { @opacity == 1.0 }

pub fn Sample.is_thick(self) -> Bool { @front < @back }

// The samples of all the pixels in a row, in one list.
pub type Row { pub readonly samples: List<Sample> }
  claim @samples.sorted(comes_before)

// A row's pixels run from left to right, and each pixel's samples from near to far.
pub proof fn runs_from_near_to_far(row: Row, earlier: Int, later: Int) {
  require 0 <= earlier < later < row.samples.size

  spec first = row.samples[earlier]
  spec second = row.samples[later]
  claim first.x < second.x or (first.x == second.x and first.front <= second.front)
  claim if first.x == second.x and first.front == second.front { first.back <= second.back }
}

pub spec fn are_in_order(samples: [Sample]) -> Bool { samples.sorted(comes_before) }

// Puts the samples in order, and keeps them all.
pub fn Row.new(take samples: List<Sample>) -> Row {
  claim is_permutation(result.samples, old samples)

  samples.sort_with(comes_before)
  Row { samples }
}

// Returns none unless the samples are in order already.
pub fn Row.of_sorted(take samples: List<Sample>) -> Row? {
  claim (result is not none) == (old samples).sorted(comes_before)
  claim if result is some(row) { identical(row.samples, old samples) }

  for at in 1..samples.size {
    if comes_before(samples[at], samples[at - 1]) { return none }
  }

  Row { samples }
}

pub spec fn are_points(samples: [Sample]) -> Bool {
  every sample in samples { sample.back == sample.front }
}

pub fn Row.has_thick_sample(self) -> Bool {
  claim result == not are_points(@samples)

  @samples.any(sample => sample.is_thick())
}

// Claims use this, so that a slip in `Walls` can't change what they say.
pub spec fn is_hidden(sample: Sample, samples: [Sample]) -> Bool {
  any other in samples {
    other.x == sample.x and other.opacity == 1.0 and other.front < sample.front
  }
}

// The front of the nearest fully opaque sample in each pixel that has one, by its x.
pub type Walls { fronts: Map<i32, Number> }

pub fn Walls.new() -> Walls {
  claim every sample: Sample { not result.hide(sample) }

  Walls { fronts: Map() }
}

pub fn Walls.add(edit self, samples: [Sample]) {
  claim every other: Sample {
    @hide(other) == ((old self).hide(other) or is_hidden(other, samples))
  }

  @fronts.reserve(samples.count(sample => sample.is_opaque()))
  for at, sample in samples {
    invariant every other: Sample {
      @hide(other) == ((old self).hide(other) or is_hidden(other, samples[..at]))
    }

    if not sample.is_opaque() { continue }
    edit nearest = @fronts.get_or_insert(sample.x, sample.front)
    if sample.front < nearest { nearest = sample.front }
  }
}

// This decides both what `merge` discards and what `explain` calls hidden.
pub fn Walls.hide(self, sample: Sample) -> Bool {
  @fronts.get(sample.x) is some(front) and front < sample.front
}

pub fn Row.discard_behind(edit self, walls: Walls) {
  claim identical(@samples, (old @samples).filter(sample => not walls.hide(sample)))

  @samples.retain(sample => not walls.hide(sample))
}

// The row has just the samples that no fully opaque one starts in front of, and has them whole.
pub spec fn Row.is_merge_of(self, samples: [Sample]) -> Bool {
  is_permutation(@samples, samples.filter(sample => not is_hidden(sample, samples)))
}

// The order that samples arrive in makes no difference to a merge.
pub proof fn arrival_order_is_ignored(a: [Sample], b: [Sample], first: Row, second: Row) {
  require is_permutation(a, b), first.is_merge_of(a), second.is_merge_of(b)

  claim identical(first, second)

  one_order(first.samples, second.samples)
}

// Samples have only one order that's right.
pub proof fn one_order(a: [Sample], b: [Sample]) {
  require is_permutation(a, b), are_in_order(a), are_in_order(b)

  claim identical(a, b)

  prove every i in 1..b.size { comes_before(b[i - 1], b[i]) or identical(b[i - 1], b[i]) } by {
    only_identical_samples_tie(b[i - 1], b[i])
  }

  permutation_sorted(a, b, comes_before)  // With no real ties, a sort has just one outcome.
}

proof fn only_identical_samples_tie(a: Sample, b: Sample) {
  claim comes_before(a, b) or comes_before(b, a) or identical(a, b)
}

// A merge never punches a hole in the picture: it keeps whatever is at the front of each pixel.
pub proof fn front_is_kept(samples: List<Sample>, merged: Row, front: Sample) {
  require merged.is_merge_of(samples), samples.count_of(front) > 0
  require every other in samples { other.x != front.x or front.front <= other.front }

  claim merged.samples.count_of(front) == samples.count_of(front)
}

// Each hidden sample in the pixel comes after an opaque one.
pub spec fn walls_come_first(pixel: [Sample], all: [Sample]) -> Bool {
  every at, sample in pixel {
    if is_hidden(sample, all) {
      any wall in pixel[..at] { wall.opacity == 1.0 }
    }
  }
}

pub proof fn hidden_come_after_a_wall(samples: List<Sample>, merged: Row, x: i32) {
  require merged.is_merge_of(samples)

  spec pixel = Row(samples).samples.filter(sample => sample.x == x)
  claim walls_come_first(pixel, samples)
  claim identical(
    merged.samples.filter(sample => sample.x == x),
    pixel.filter(sample => not is_hidden(sample, samples)),
  )

  spec sorted = Row(samples).samples
  one_order(merged.samples, sorted.filter(sample => not is_hidden(sample, samples)))
  filters_commute(sorted, samples, x)
}

proof fn filters_commute(row: [Sample], all: [Sample], x: i32) {
  claim identical(
    row.filter(sample => not is_hidden(sample, all)).filter(sample => sample.x == x),
    row.filter(sample => sample.x == x).filter(sample => not is_hidden(sample, all)),
  )
}

// No amount of smoke discards anything.
pub proof fn smoke_hides_nothing(samples: List<Sample>, merged: Row) {
  require merged.is_merge_of(samples), every sample in samples { sample.opacity < 1.0 }

  claim is_permutation(merged.samples, samples)
}
