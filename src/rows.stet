// A row of deep pixels: the order of its samples, and which of them a merge discards.
import ./numbers { Number, Opacity }

// One layer of the pixel in column x. `color` has a value for each of the image's channels, already
// multiplied by the opacity. A thick sample fills the depths from `front` to `back` evenly, and its
// opacity and color are those of that whole range. A point's front and back are equal.
pub data Sample { x: i32, front: Number, back: Number, opacity: Opacity, color: List<Number> }
  where front <= back

// Samples are ordered by their fields, from first to last. Every field counts, so only identical
// samples tie, and where a sample came from can't affect its place.
Sample is Ordered

fn comes_before(a: Sample, b: Sample) -> Bool { a < b }

pub fn Sample.is_opaque(self) -> Bool { @opacity == 1.0 }

pub fn Sample.is_thick(self) -> Bool { @front < @back }

pub fn Sample.hides(self, other: Sample) -> Bool {
  @x == other.x and @is_opaque() and @front < other.front
}

// The samples of all the pixels in a row, in one list.
pub type Row { pub readonly samples: List<Sample> }
  claim @samples.sorted(comes_before)

// A row's pixels run from left to right, and each pixel's samples from near to far.
pub proof fn runs_from_near_to_far(row: Row, earlier: Int, later: Int) {
  require 0 <= earlier < later < row.samples.size

  spec first = row.samples[earlier]
  spec second = row.samples[later]
  claim first.x < second.x or (first.x == second.x and first.front <= second.front)
  claim if first.x == second.x and first.front == second.front { first.back <= second.back }
}

pub spec fn are_in_order(samples: [Sample]) -> Bool { samples.sorted(comes_before) }

// Puts the samples in order, and keeps them all.
pub fn Row.new(take samples: List<Sample>) -> Row {
  claim is_permutation(result.samples, old samples)

  samples.sort_with(comes_before)
  Row { samples }
}

// Returns none unless the samples are in order already.
pub fn Row.of_sorted(take samples: List<Sample>) -> Row? {
  claim (result is not none) == (old samples).sorted(comes_before)
  claim if result is some(row) { identical(row.samples, old samples) }

  for at in 1..samples.size {
    if comes_before(samples[at], samples[at - 1]) { return none }
  }

  Row { samples }
}

pub spec fn are_points(samples: [Sample]) -> Bool {
  every sample in samples { sample.back == sample.front }
}

pub fn Row.has_thick_sample(self) -> Bool {
  claim result == not are_points(@samples)

  @samples.any(sample => sample.is_thick())
}

pub spec fn is_hidden(sample: Sample, samples: [Sample]) -> Bool {
  any other in samples {
    other.x == sample.x and other.opacity == 1.0 and other.front < sample.front
  }
}

// Makes one row of the samples that several images have in it.
pub fn merge(take samples: List<Sample>) -> Row {
  // The row has just the samples that no fully opaque one starts in front of, and has them whole.
  claim is_permutation(
    result.samples,
    (old samples).filter(sample => not is_hidden(sample, old samples)),
  )

  without_hidden(Row(samples))
}

fn without_hidden(row: Row) -> Row {
  claim identical(result.samples, row.samples.filter(sample => not is_hidden(sample, row.samples)))

  samples = row.samples
  var kept = List<Sample>()
  var blocker: Size? = none  // The last opaque sample that was kept.
  for at, sample in samples {
    // The samples so far were judged rightly, and `blocker` hides all that an earlier one could.
    invariant identical(kept, samples[..at].filter(each => not is_hidden(each, samples)))
    invariant if blocker is some(wall) { wall < at and samples[wall].is_opaque() }
    invariant every earlier in samples[..at] {
      if earlier.is_opaque() {
        blocker is some(wall)
          and (earlier.x < samples[wall].x
            or (earlier.x == samples[wall].x and samples[wall].front <= earlier.front))
      }
    }

    if blocker is some(wall) and samples[wall].hides(sample) { continue }
    if sample.is_opaque() { blocker = at }
    kept.push(sample)
  }

  Row { samples: kept }
}

// The order that samples arrive in makes no difference to a merge.
pub proof fn arrival_order_is_ignored(a: List<Sample>, b: List<Sample>) {
  require is_permutation(a, b)

  claim identical(merge(a), merge(b))

  one_order(Row(a).samples, Row(b).samples)
}

// Samples have only one order that's right.
pub proof fn one_order(a: [Sample], b: [Sample]) {
  require is_permutation(a, b), are_in_order(a), are_in_order(b)

  claim identical(a, b)

  prove every i in 1..b.size { comes_before(b[i - 1], b[i]) or identical(b[i - 1], b[i]) } by {
    only_identical_samples_tie(b[i - 1], b[i])
  }

  permutation_sorted(a, b, comes_before)  // With no real ties, a sort has just one outcome.
}

proof fn only_identical_samples_tie(a: Sample, b: Sample) {
  claim comes_before(a, b) or comes_before(b, a) or identical(a, b)
}

// A merge never punches a hole in the picture: it keeps whatever is at the front of each pixel.
pub proof fn front_is_kept(samples: List<Sample>, front: Sample) {
  require samples.count_of(front) > 0
  require every other in samples { other.x != front.x or front.front <= other.front }

  claim merge(samples).samples.count_of(front) == samples.count_of(front)
}

// Each hidden sample in the pixel comes after an opaque one.
pub spec fn walls_come_first(pixel: [Sample], all: [Sample]) -> Bool {
  every at, sample in pixel {
    if is_hidden(sample, all) {
      any wall in pixel[..at] { wall.opacity == 1.0 }
    }
  }
}

pub proof fn hidden_come_after_a_wall(samples: List<Sample>, x: i32) {
  spec pixel = Row(samples).samples.filter(sample => sample.x == x)
  claim walls_come_first(pixel, samples)
  claim identical(
    merge(samples).samples.filter(sample => sample.x == x),
    pixel.filter(sample => not is_hidden(sample, samples)),
  )

  spec sorted = Row(samples).samples
  prove every sample: Sample { is_hidden(sample, sorted) == is_hidden(sample, samples) }
  filters_commute(sorted, samples, x)
}

proof fn filters_commute(row: [Sample], all: [Sample], x: i32) {
  claim identical(
    row.filter(sample => not is_hidden(sample, all)).filter(sample => sample.x == x),
    row.filter(sample => sample.x == x).filter(sample => not is_hidden(sample, all)),
  )
}

// No amount of smoke discards anything.
pub proof fn smoke_hides_nothing(samples: List<Sample>) {
  require every sample in samples { sample.opacity < 1.0 }

  claim is_permutation(merge(samples).samples, samples)
}
