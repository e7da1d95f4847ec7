// Merges open files, a row at a time.
import io
import ./deep_file { Reader }
import ./headers { Header }
import ./rows { Row, Sample }

// Returns the header of the image that these files merge into.
pub fn header_of(readers: [Reader]) -> Header {
  claim covers(result, readers)

  headers.union(readers.map(reader => reader.header))
}

spec fn covers(merged: Header, readers: [Reader]) -> Bool {
  every reader in readers { headers.encloses(merged.rectangle, reader.header.rectangle) }
}

// Passes the merged file to `add`.
pub fn write(readers: [Reader], add: fn([u8]) fails io.Error) {
  header = header_of(readers)
  deep_file.write(header, ys_of(readers), add, y => merged_row(readers, y, header))
}

// Returns each y at which some file has a row, from top to bottom.
fn ys_of(readers: [Reader]) -> List<i32> {
  claim every y: i32 {
    result.has(y) == any reader in readers { reader.has_row(y) }
  }

  claim every later in 0..result.size {
    every earlier in 0..later { result[earlier] < result[later] }
  }

  var ys = readers.flat_map(reader => reader.ys()).sorted()
  ys.dedup()
  ys
}

fn merged_row(readers: [Reader], y: i32, merged: Header) -> Row {
  claim if succeeds and covers(merged, readers) { merged.fits_row(y, result) }

  var samples = List<Sample>()
  for reader in readers {
    invariant if covers(merged, readers) {
      every sample in samples {
        merged.rectangle.contains(sample.x, y) and sample.color.size == merged.channels.size
      }
    }

    samples.append(samples_in_row(reader, y, merged))
  }

  rows.merge(samples)
}

// Returns a file's samples in row y, with the channels of the merged image.
pub fn samples_in_row(reader: Reader, y: i32, merged: Header) -> List<Sample> {
  headers.with_channels(reader.row(y).samples, reader.header.channels, merged.channels)
}
