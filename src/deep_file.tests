import codec
import system { FakeDisk }
import ./rows { Sample }

with Fs, Disk, FileInfo, FileControl = FakeDisk.new()

fn example_header(channels: [Text] = ["B", "R"]) -> Header {
  Header(Rectangle { left: -1, top: -2, right: 3, bottom: 4 }, channels)
}

fn example_row(x: i32) -> Row {
  Row([Sample { x, front: 2.0, back: 2.0, opacity: 0.5, color: [0.0, 1.0] }])
}

// Each row has one sample, whose x is the row's y.
fn file_bytes(header: Header, ys: [i32]) -> List<u8> {
  var out = List<u8>()
  write(header, ys, piece => out.extend(piece), y => example_row(y))
  out
}

fn opened(contents: [u8]) -> Reader {
  Fs.files["a.deep"] = contents
  open("a.deep")
}

fn read_every_row(contents: [u8]) -> List<Row> {
  reader = opened(contents)
  reader.ys().map(y => reader.row(y))
}

// Files that are already on disk depend on these bytes. They were worked out apart from this code.
test "the layout" {
  sections = [
    "4445455050495831",                                                  // signature
    "fffffffffeffffff0300000004000000422052c9d77a60",                    // header
    "010000000100000001000000000000400000003f000000000000803f4bff67a4",  // row 1
    "010000001f0000000000000087a9eb45",                                  // table
    "3f00000000000000",                                                  // the table's offset
  ]
  expect codec.hex(file_bytes(example_header(), [1])) == sections.join("")
}

test "a file reads back, and the rows that it doesn't store are empty" {
  reader = opened(file_bytes(example_header(), [-1, 1, 3]))
  expect reader.header == example_header()
  expect reader.ys() == [-1, 1, 3]
  for y in reader.ys() { expect reader.row(y) == example_row(y) }
  expect reader.row(each(-9, 0, 2, 4, 9)).samples.is_empty()
}

test "a file may have no samples and no channels" {
  header = example_header([])
  reader = opened(file_bytes(header, []))
  expect reader.header == header and reader.ys().is_empty()
}

test "a change to any bit is noticed" {
  good = file_bytes(example_header(), [0, 1])
  for at in 0..good.size {
    for bit in 0..8 {
      var damaged = copy good
      damaged[at] ^= u8(1 << bit)
      expect read_every_row(damaged) fails Unreadable { .. }
    }
  }
}

test "a file that's cut short anywhere, or has grown, is refused" {
  good = file_bytes(example_header(), [0, 1])
  for size in 0..good.size { expect opened(good[..size]) fails Unreadable { .. } }
  expect opened(good + good) fails Unreadable { fault: :bad_table, .. }
}

// The rest have good checksums, as files from a faulty renderer would.

// Lays out a file from the bytes of its header and rows, whatever they are.
fn forged(header: [u8], sections: [(i32, List<u8>)]) -> List<u8> {
  var out = concat([signature, sealed(header)]), offsets = List<u8>()
  for (y, section) in sections {
    offsets.put_le32(u32.wrap(y))
    offsets.put_le64(u64(out.size))
    out.extend(sealed(section))
  }

  concat([out, sealed(offsets), u64(out.size).le_bytes()])
}

// Like `file_bytes`, with ys that needn't fit the header.
fn forged_rows(ys: [i32]) -> List<u8> {
  forged(header_bytes(example_header()), ys.map(y => (y, row_format.encode(example_row(y), 2))))
}

// Returns the same image as another program might store it: with spare white space in its header,
// and with an empty row at each of these ys that has no samples.
pub fn from_elsewhere(contents: [u8], ys: [i32]) -> List<u8> {
  table_start = Size(contents.load_le64(contents.size - 8))
  places = parse_table(contents[table_start..contents.size - 12], table_start) else panic("damaged")
  header_end = places.first()?.start else table_start

  var sections = Map<i32, List<u8>>()
  for y in ys { sections[y] = [0, 0, 0, 0] }
  for place in places {
    sections[place.y] = contents[place.start..place.end - checksum_size]
  }

  forged(
    concat([contents[signature.size..header_end - checksum_size], " "]),
    sections.keys().sorted().map(y => (y, sections[y])),
  )
}

fn complaint(contents: [u8]) -> Text {
  _ = read_every_row(contents) catch e { return "{e}" }
  "none"
}

const bad_table = "\"a.deep\": the row offsets are damaged, or the file is cut short"

test "a forged file that breaks no rule is like any other" {
  expect forged_rows([-1, 1]) == file_bytes(example_header(), [-1, 1])
}

test "a file that stores an empty row is accepted" {
  contents = forged(header_bytes(example_header()), [
    (0, [0, 0, 0, 0]),
    (1, row_format.encode(example_row(1), 2)),
  ])
  expect read_every_row(contents) == [Row([]), example_row(1)]
}

test "rows that are repeated, out of order or outside the rectangle are refused" {
  ys: [i32; 2] = each([1, 1], [2, 1], [-3, 1], [1, 5])
  expect opened(forged_rows(ys)) fails Unreadable { fault: :bad_table, .. }
}

test "a table with part of an entry is refused" {
  start = concat([signature, sealed(header_bytes(example_header()))])
  partial = List.filled(each(1, 11), u8(0))
  expect complaint(concat([start, sealed(partial), u64(start.size).le_bytes()])) == bad_table
}

test "a pixel outside the rectangle is refused" {
  y: i32 = each(-2, 4)
  expect complaint(forged_rows([y]))
    == "\"a.deep\": row {y} is damaged: it has a pixel outside the rectangle"
}

test "a rectangle that's cut short or inside out is refused" {
  var edges = header_bytes(example_header([]))
  if each(true, false) { edges.truncate(15) } else { edges.store_le32(each(0, 4), 5) }
  expect complaint(forged(edges, [])) == "\"a.deep\": the header is damaged"
}

test "channels that are repeated, out of order or badly named are refused" {
  edges = header_bytes(example_header([]))
  expect opened(forged(concat([edges, "G R"]), [])).header.channels == ["G", "R"]
  expect opened(forged(concat([edges, "G ", each("G", "B", "a,b")]), [])) fails Unreadable {
    fault: :bad_header,
    ..,
  }
}

test "a row whose counts are wrong is refused" {
  var contents = file_bytes(example_header(), [1])
  place = opened(contents).places[0]
  var row = copy contents[place.start..place.end - checksum_size]
  row.store_le32(8, 2)
  contents[place.start..place.end].copy_from(sealed(row))

  _ = read_every_row(contents) catch Unreadable(e) {
    expect e.text().unquoted() == "\"a.deep\": row 1 is damaged: its counts don't match its samples"
    return
  }

  expect false
}
