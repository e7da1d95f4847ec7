// Merges open files, a row at a time.
import io
import ./deep_file { Reader }
import ./headers { Header, Rectangle }
import ./rows { Row, Sample, Walls }

// Returns the header of the image that these files merge into.
pub fn header_of(readers: [Reader]) -> Header {
  // It has just the files' channels, and the smallest rectangle around them all.
  claim every name: Text {
    result.channels.has(name) == any reader in readers { reader.header.channels.has(name) }
  }

  claim covers(result.rectangle, readers)
  claim every other: Rectangle {
    if covers(other, readers) { headers.encloses(other, result.rectangle) }
  }

  headers.union(readers.map(reader => reader.header))
}

spec fn covers(outer: Rectangle, readers: [Reader]) -> Bool {
  every reader in readers { headers.encloses(outer, reader.header.rectangle) }
}

// What's worked out before a merge writes anything. With many files, that can take seconds.
pub type Plan { pub readonly readers: [Reader], header: Header, ys: List<i32> }
  claim @readers.size > 0 and @header == header_of(@readers)
  claim covers(@header.rectangle, @readers) and @header.fits_ys(@ys)
  claim every y: i32 {
    @ys.has(y) == any reader in @readers { reader.has_row(y) }
  }

pub fn Plan.new(readers: [Reader]) -> Plan {
  claim identical(result.readers, readers)

  Plan { readers, header: header_of(readers), ys: ys_of(readers) }
}

// Passes the merged file to `add`.
pub fn write(plan: Plan, add: fn([u8]) fails io.Error) {
  spec readers = plan.readers
  claim never uses files except [files.read, add]

  // No file's row is passed over.
  claim if succeeds {
    every reader in readers {
      every y: i32 {
        if reader.has_row(y) { deep_file.row_section(y: y) returned _ }
      }
    }
  }

  // What's written at y is the merge of every file's row there.
  claim before deep_file.row_section(written, y, row) {
    written == header_of(readers) and any read_parts(_, _) returned parts {
      are_parts_of(readers, y, parts) and identical(row, merge_parts(parts, written.channels))
    }
  }

  deep_file.write(plan.header, plan.ys, add, y => merged_row(plan.readers, y, plan.header))
}

// Returns each y at which some file has a row, from top to bottom.
fn ys_of(readers: [Reader]) -> List<i32> {
  claim every y: i32 {
    result.has(y) == any reader in readers { reader.has_row(y) }
  }

  claim every later in 0..result.size {
    every earlier in 0..later { result[earlier] < result[later] }
  }

  var ys = readers.flat_map(reader => reader.ys()).sorted()
  ys.dedup()
  ys
}

fn merged_row(readers: [Reader], y: i32, merged: Header) -> Row {
  claim if succeeds and covers(merged.rectangle, readers) { merged.fits_row(y, result) }

  parts = read_parts(readers, y)
  prove if covers(merged.rectangle, readers) {
    every sample in pooled(parts, merged.channels) {
      headers.is_inside(merged.rectangle, sample.x, y) and sample.color.size == merged.channels.size
    }
  }

  merge_parts(parts, merged.channels)
}

// Returns a file's samples in one pixel, with the channels of the merged image.
pub fn samples_at(reader: Reader, x: i32, y: i32, merged: Header) -> List<Sample> {
  claim if succeeds {
    every sample in result { sample.x == x }
  }

  pixel = reader.row(y).samples.filter(sample => sample.x == x)
  headers.with_channels(pixel, reader.header.channels, merged.channels)
}

// ## Reading a row from each file

// One file's share of a row.
pub data Part { channels: [Text], row: Row }

spec fn are_parts_of(readers: [Reader], y: i32, parts: [Part]) -> Bool {
  parts.size == readers.size and every i, reader in readers {
    parts[i].channels == reader.header.channels
      and reader.header.fits_row(y, parts[i].row)
      and every contents: List<u8> {
        if io.holds(reader.name(), contents) { reader.is_row_of(contents, y, parts[i].row) }
      }
  }
}

fn read_parts(readers: [Reader], y: i32) -> List<Part> {
  claim if succeeds { are_parts_of(readers, y, result) }

  var parts = List<Part>()
  for at, reader in readers {
    invariant are_parts_of(readers[..at], y, parts)

    parts.push(Part { channels: reader.header.channels, row: reader.row(y) })
  }

  parts
}

// ## Merging the parts

// Every sample of every part, with the merged image's channels.
spec fn pooled(parts: [Part], channels: [Text]) -> List<Sample> {
  parts.flat_map(part => part.fitted_to(channels))
}

spec fn Part.fitted_to(self, channels: [Text]) -> List<Sample> {
  @row.samples.map(sample => headers.rearranged(sample, @channels, channels))
}

spec fn is_behind_a_wall(sample: Sample, parts: [Part]) -> Bool {
  any part in parts { rows.is_hidden(sample, part.row.samples) }
}

fn walls_of(parts: [Part]) -> Walls {
  claim every sample: Sample { result.hide(sample) == is_behind_a_wall(sample, parts) }

  var walls = Walls()
  for part in parts { walls.add(part.row.samples) }

  walls
}

// Hidden samples are discarded first, since each of the rest may be given thousands of channels.
fn kept_samples(take part: Part, walls: Walls, channels: [Text]) -> List<Sample> {
  claim identical(result, (old part).fitted_to(channels).filter(sample => not walls.hide(sample)))

  proof walls_ignore_channels(part.row.samples, walls, part.channels, channels)
  part.row.discard_behind(walls)
  headers.with_channels(part.row.samples, part.channels, channels)
}

fn merge_parts(take parts: List<Part>, channels: [Text]) -> Row {
  // A sample is discarded just when some file has a fully opaque one that's strictly nearer.
  claim result.is_merge_of(pooled(old parts, channels))

  proof walls_are_pooled(parts, channels)
  walls = walls_of(parts)
  var kept = List<Sample>()
  for at, part in take parts {
    invariant identical(
      kept,
      pooled((old parts)[..at], channels).filter(sample => not walls.hide(sample)),
    )

    kept.append(kept_samples(part, walls, channels))
  }

  Row(kept)
}

proof fn walls_ignore_channels(samples: [Sample], walls: Walls, from: [Text], to: [Text]) {
  claim identical(
    samples.filter(each => not walls.hide(each)).map(each => headers.rearranged(each, from, to)),
    samples.map(each => headers.rearranged(each, from, to)).filter(each => not walls.hide(each)),
  )

  if samples.size > 0 {
    walls_ignore_channels(samples[..samples.size - 1], walls, from, to)
  }
}

proof fn walls_are_pooled(parts: [Part], channels: [Text]) {
  claim every sample: Sample {
    rows.is_hidden(sample, pooled(parts, channels)) == is_behind_a_wall(sample, parts)
  }
}

proof fn counts_add_up(parts: [Part], channels: [Text], sample: Sample) {
  claim pooled(parts, channels).count_of(sample)
    == parts.sum(part => part.fitted_to(channels).count_of(sample))
}

// The order of the files makes no difference to a merged row.
pub proof fn order_of_parts_is_ignored(a: [Part], b: [Part], channels: [Text]) {
  require is_permutation(a, b)

  claim if merge_parts(a, channels) returns first and merge_parts(b, channels) returns second {
    identical(first, second)
  }

  // A sample's count in the pool is a sum over the parts, which their order can't change.
  prove every sample: Sample {
    pooled(a, channels).count_of(sample) == pooled(b, channels).count_of(sample)
  } by {
    counts_add_up(a, channels, sample)
    counts_add_up(b, channels, sample)  // Both counts are such sums.

    // The two sums have the same terms.
    permutation_sum(a, b, part => part.fitted_to(channels).count_of(sample))
  }

  if merge_parts(a, channels) returns first and merge_parts(b, channels) returns second {
    rows.arrival_order_is_ignored(pooled(a, channels), pooled(b, channels), first, second)
  }
}
