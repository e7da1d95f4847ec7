// What an image covers, and how to fit images with different rectangles and channels together.
import ./numbers { Number }
import ./rows { Row, Sample }

// All four edges are inside the rectangle. y grows downward.
pub data Rectangle { left: i32, top: i32, right: i32, bottom: i32 }
  where left <= right and top <= bottom

pub fn Rectangle.of(left: i32, top: i32, right: i32, bottom: i32) -> Rectangle? {
  if left <= right and top <= bottom { Rectangle { left, top, right, bottom } } else { none }
}

pub fn Rectangle.contains(self, x: i32, y: i32) -> Bool {
  claim result == is_inside(self, x, y)

  @left <= x <= @right and @top <= y <= @bottom
}

// Claims use this, so that a slip in `contains` can't change what they say.
pub spec fn is_inside(rectangle: Rectangle, x: Int, y: Int) -> Bool {
  rectangle.left <= x <= rectangle.right and rectangle.top <= y <= rectangle.bottom
}

const name_characters = ascii_set_where(c => c.is_letter() or c.is_digit() or c is '_' | '.' | '-')

// These names need no quoting in text or in a table, and can't be confused with another column's.
pub fn is_channel_name(name: Str) -> Bool {
  name.size > 0
    and name[0].is_letter()
    and name.bytes.all(c => name_characters.has(c))
    and name is not "x" | "y" | "depth" | "opacity"
}

pub type Header { pub readonly rectangle: Rectangle, pub readonly channels: List<Text> }
  // Each channel is listed once, by name, so that it doesn't matter which file brought it.
  claim @channels.strictly_sorted(name_comes_before)

fn name_comes_before(a: Text, b: Text) -> Bool { a < b }

// Puts the names in order, and drops any repeats.
pub fn Header.new(rectangle: Rectangle, names: [Text]) -> Header {
  claim result.rectangle == rectangle
  claim every name: Text { result.channels.has(name) == names.has(name) }

  var channels = names.sorted()
  channels.dedup()
  Header { rectangle, channels }
}

// The ys run from top to bottom, with none twice and none outside the rectangle.
pub spec fn Header.fits_ys(self, ys: [i32]) -> Bool {
  (every y in ys { @rectangle.top <= y <= @rectangle.bottom }) and every later in 0..ys.size {
    every earlier in 0..later { ys[earlier] < ys[later] }
  }
}

// Each sample is inside the rectangle, and has a value for each channel.
pub spec fn Header.fits_row(self, y: i32, row: Row) -> Bool {
  every sample in row.samples {
    is_inside(@rectangle, sample.x, y) and sample.color.size == @channels.size
  }
}

// Returns the header of the image that these would merge into.
pub fn union(headers: [Header]) -> Header {
  require headers.size > 0

  // No pixel and no channel is left out, and no channel is made up.
  claim every header in headers { encloses(result.rectangle, header.rectangle) }
  claim every name: Text {
    result.channels.has(name) == headers.any(header => header.channels.has(name))
  }

  // No smaller rectangle would do.
  claim every other: Rectangle {
    if every header in headers { encloses(other, header.rectangle) } {
      encloses(other, result.rectangle)
    }
  }

  var rectangle = headers[0].rectangle
  for header in headers { rectangle = around(rectangle, header.rectangle) }

  Header(rectangle, headers.flat_map(header => header.channels))
}

// The order of the files makes no difference to the merged header.
pub proof fn union_ignores_order(a: [Header], b: [Header]) {
  require a.size > 0, is_permutation(a, b)

  claim union(a) == union(b)

  same_members_sorted(union(a).channels, union(b).channels, name_comes_before)
}

pub spec fn encloses(outer: Rectangle, inner: Rectangle) -> Bool {
  is_inside(outer, inner.left, inner.top) and is_inside(outer, inner.right, inner.bottom)
}

fn around(a: Rectangle, b: Rectangle) -> Rectangle {
  Rectangle {
    left: min(a.left, b.left),
    top: min(a.top, b.top),
    right: max(a.right, b.right),
    bottom: max(a.bottom, b.bottom),
  }
}

// Rearranges colors from one list of channels to another. A channel that a sample lacks gets 0.
pub fn with_channels(samples: [Sample], from: [Text], to: [Text]) -> List<Sample> {
  require every sample in samples { sample.color.size == from.size }

  claim identical(result, samples.map(sample => rearranged(sample, from, to)))

  // In a merge of many files, most have nothing in any one row.
  if samples.is_empty() { return [] }

  positions = positions_of(from)
  sources = to.map(name => copy positions.get(name))
  samples.map(sample => Sample {
    x: sample.x,
    front: sample.front,
    back: sample.back,
    opacity: sample.opacity,
    color: sources.map(source => if source is some(at) { sample.color[at] } else { 0.0 }),
  })
}

fn positions_of(names: [Text]) -> Map<Text, Size> {
  claim every name: Text { result.get(name) == names.find(name) }

  var positions = Map<Text, Size>()
  for at, name in names {
    invariant every other: Text { positions.get(other) == names[..at].find(other) }

    if not positions.has(name) { positions[name] = at }
  }

  positions
}

// Only the color changes, and each value goes with its channel's name.
pub spec fn rearranged(sample: Sample, from: [Text], to: [Text]) -> Sample {
  Sample { ..sample, color: to.map(name => value_in(sample, from, name)) }
}

spec fn value_in(sample: Sample, channels: [Text], name: Text) -> Number {
  if channels.find(name) is some(at) { sample.color.get(at) else 0.0 } else { 0.0 }
}
