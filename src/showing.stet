// Works out how much of each sample in a pixel reaches the picture.
//
// The pixel is cut at every front and back. In each stretch between two cuts, the thick samples
// that fill it mix. The time that takes grows with the square of the number that overlap.
import ./numbers { Number }
import ./rows { Sample }

// Returns the share of each sample's color that shows. The samples have to be in order.
pub fn shares_of(pixel: [Sample]) -> List<F64> {
  var ray = Ray {}
  for sample in pixel {
    ray.advance_to(sample.front)
    ray.meet(sample)
  }

  ray.advance_to(F32.max_value())
  ray.shares
}

// A thick sample that isn't fully opaque. `at` is its position in the pixel.
data Cloud { at: Size, back: Number, length: F64, density: F64, escaping_alone: F64 }

// A line of sight that has got as far as `depth`.
type Ray {
  depth: Number = F32.min_value(),
  showing: F64 = 1.0,        // How much shows of whatever is at that depth.
  clouds: List<Cloud> = [],  // Those that it's inside, with the nearest back last.
  shares: List<F64> = [],    // What has shown so far of each sample that it has met.
}

fn Ray.meet(edit self, sample: Sample) {
  if sample.is_thick() and not sample.is_opaque() {
    cloud = cloud_of(sample, @shares.size)
    @clouds.insert(@clouds.partition_point(other => other.back >= cloud.back), cloud)
    @shares.push(0.0)
  } else {
    @shares.push(@showing)
    @showing *= 1.0 - F64(sample.opacity)
  }
}

fn cloud_of(sample: Sample, at: Size) -> Cloud {
  length = F64(sample.back) - F64(sample.front)
  density = -(-F64(sample.opacity)).log1p()  // 1 - opacity would round a faint cloud away.
  Cloud { at, back: sample.back, length, density, escaping_alone: escaping(density) }
}

fn Ray.advance_to(edit self, depth: Number) {
  while @clouds.last()?.back is some(back) and back <= depth {
    @cross_stretch(back)
    _ = @clouds.pop()
  }

  if not @clouds.is_empty() { @cross_stretch(depth) }
  @depth = depth
}

// Moves on to `end`, which no cloud ends before.
fn Ray.cross_stretch(edit self, end: Number) {
  if end == @depth { return }
  length = F64(end) - F64(@depth)

  // This is added up afresh each time. A running total would lose a wide, faint cloud as a thin,
  // dense one came and went.
  var density = 0.0
  for cloud in @clouds { density += cloud.density * (length / cloud.length) }

  reaching = @showing * escaping(density)
  for cloud in @clouds {
    @shares[cloud.at] += reaching * (length / cloud.length) / cloud.escaping_alone
  }

  @showing *= (-density).exp()
  @depth = end
}

// The share of the light in even smoke that gets out at its front, which is opacity / density. A
// sample's color is what gets out when it's alone, so its light is its color divided by this.
fn escaping(density: F64) -> F64 {
  if density == 0.0 { 1.0 } else { -(-density).expm1() / density }
}
