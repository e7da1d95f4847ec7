// A deep file, which is written and read a row at a time. Numbers are little-endian.
//
//     the signature
//     a header section: the rectangle, and then the channels' names with spaces between them
//     a section for each row that has samples, from top to bottom (see row_format.stet)
//     a table section: each of those rows' y (4 bytes) and offset (8 bytes)
//     the table's offset (8 bytes)
//
// Each section ends with its CRC-32, and the next starts right after it. The table comes last so
// that a merge can write each row as soon as it's made.
import crc
import io
import ./headers { Header, Rectangle }
import ./row_format
import ./rows { Row }
import ./steady_file { SteadyFile }

const signature = "DEEPPIX1"
const rectangle_size = 16
const table_entry_size = 12
const trailer_size = 8
const checksum_size = 4

pub type Fault =
  | not_deep
  | bad_header
  | bad_table
  | bad_checksum(y: i32)
  | outside_rectangle(y: i32)
  | bad_row(y: i32, damage: row_format.Damage)

pub data Unreadable { name: Text, fault: Fault }

pub Unreadable is Shown {
  fn text(self) -> LogLine { "{@name}: {message(@fault)}" }
}

fn message(fault: Fault) -> LogLine {
  match fault {
    :not_deep => "not a deep pixel file"
    :bad_header => "the header is damaged"
    :bad_table => "the row offsets are damaged, or the file is cut short"
    :bad_checksum(y) => "row {y} is damaged: its checksum is wrong"
    :outside_rectangle(y) => "row {y} is damaged: it has a pixel outside the rectangle"
    :bad_row(y, damage) => "row {y} is damaged: {damage.message}"
  }
}

// ## Writing

// Passes a whole file to `add`. `ys` are the rows that may have samples, from top to bottom.
pub fn write<E>(
  header: Header,
  ys: [i32],
  add: fn([u8]) fails io.Error,
  make_row: fn(i32) -> Row fails E,
) {
  // Callers have to prove this, and that each row fits the header (see `row_section`).
  proved require header.fits_ys(ys)

  start = concat([signature, sealed(header_bytes(header))])
  add(start)

  var offset = u64(start.size), offsets = List<u8>()
  for y in ys {
    section = row_section(header, y, make_row(y))
    if not section.is_empty() {
      offsets.put_le32(u32.wrap(y))
      offsets.put_le64(offset)
    }

    add(section)  // Even an empty one lets a save notice a signal.
    offset += u64(section.size)
  }

  add(sealed(offsets))
  add(offset.le_bytes())
}

// An empty row has no section, since a dump couldn't show that it was there.
fn row_section(header: Header, y: i32, row: Row) -> List<u8> {
  proved require header.fits_row(y, row)

  claim if row.samples.is_empty() {
    result.is_empty()
  } else {
    result.size >= 4 and row_format.stores(result[..result.size - 4], row, header.channels.size)
  }

  if row.samples.is_empty() { return [] }
  sealed(row_format.encode(row, u32(header.channels.size)))
}

fn header_bytes(header: Header) -> List<u8> {
  Rectangle { left, top, right, bottom } = header.rectangle
  var out = List<u8>()
  for edge in [left, top, right, bottom] { out.put_le32(u32.wrap(edge)) }
  out.extend(header.channels.join(" "))
  out
}

fn sealed(take section: List<u8>) -> List<u8> {
  checksum = crc.crc32(0, section)
  section.put_le32(checksum)
  section
}

// ## Reading

// Where in the file a row's section is.
data Place { y: i32, start: Size, end: Size }

// An open file whose header and row offsets have been checked. Each row is checked as it's read.
pub type Reader { pub readonly header: Header, file: SteadyFile, places: List<Place> }
  claim @header.fits_ys(ys_of(@places))

spec fn ys_of(places: [Place]) -> List<i32> { places.map(place => place.y) }

// These are all of a table's entries, and each row ends where the next section starts.
spec fn is_table(offsets: [u8], table_start: Int, places: [Place]) -> Bool {
  offsets.size == 12 * places.size and every i, place in places {
    place.y == i32.wrap(offsets.load_le32(12 * i))
      and place.start == offsets.load_le64(12 * i + 4)
      and place.end == (places.get(i + 1)?.start else table_start)
  }
}

// A file with these contents ends with a table of just these rows.
spec fn has_table(contents: [u8], places: [Place]) -> Bool {
  if contents.size < 12 { return false }
  table_start = contents.load_le64(contents.size - 8)
  table_start <= contents.size - 12
    and is_table(contents[Int(table_start)..contents.size - 12], Int(table_start), places)
}

pub spec fn Reader.has_row(self, y: i32) -> Bool { ys_of(@places).has(y) }

// The reader knows of every row in a file with these contents.
pub spec fn Reader.knows_rows_of(self, contents: [u8]) -> Bool { has_table(contents, @places) }

// This is the row that the contents store at y, or it's empty and they store none there.
pub spec fn Reader.is_row_of(self, contents: [u8], y: i32, row: Row) -> Bool {
  (row.samples.is_empty() or @has_row(y)) and every place in @places {
    if place.y == y {
      place.start <= place.end - 4 <= contents.size
        and row_format.stores(contents[place.start..place.end - 4], row, @header.channels.size)
    }
  }
}

pub fn open(path: Path) -> Reader {
  claim never uses files except [files.read]
  claim every contents: List<u8> {
    if succeeds and io.holds(path.display(), contents) { result.knows_rows_of(contents) }
  }

  claim if succeeds { result.name() == path.display() }

  file = steady_file.open(path)
  (header, places) = read_layout(file) catch Fault(fault) {
    fail Unreadable { name: file.name(), fault }
  }

  Reader { header, file, places }
}

pub fn Reader.name(self) -> Str { @file.name() }

// Returns the stored rows, from top to bottom. In a file from elsewhere, some may be empty.
pub fn Reader.ys(self) -> List<i32> {
  claim result == ys_of(@places)

  @places.map(place => place.y)
}

// A row that the file doesn't store is empty, even if it's outside the rectangle.
pub fn Reader.row(self, y: i32) -> Row {
  claim never uses files except [files.read]
  claim if succeeds { @header.fits_row(y, result) }
  claim every contents: List<u8> {
    if succeeds and io.holds(@name(), contents) { @is_row_of(contents, y, result) }
  }

  at = @places.partition_point(place => place.y < y)
  if @places.get(at) is some(place) and place.y == y {
    return @read_row(place) catch Fault(fault) { fail Unreadable { name: @name(), fault } }
  }

  Row([])
}

fn Reader.read_row(self, place: Place) -> Row {
  y = place.y
  section = read_section(@file, place.start, place.end) else fail Fault.bad_checksum(y)
  row = row_format.decode(section, u32(@header.channels.size)) catch damage {
    fail Fault.bad_row(y, damage)
  }

  if not row.samples.all(sample => @header.rectangle.contains(sample.x, y)) {
    fail Fault.outside_rectangle(y)
  }

  row
}

fn read_layout(file: SteadyFile) -> (Header, List<Place>) {
  found = file.read_exact(0, signature.size) else fail Fault.not_deep
  if found != signature.bytes { fail Fault.not_deep }

  table_end = file.size() - trailer_size
  trailer = file.read_exact(table_end, trailer_size) else fail Fault.bad_table
  table_start = Size.of(trailer.load_le64(0)) else fail Fault.bad_table
  offsets = read_section(file, table_start, table_end) else fail Fault.bad_table
  places = parse_table(offsets, table_start) else fail Fault.bad_table

  header_end = places.first()?.start else table_start
  section = read_section(file, signature.size, header_end) else fail Fault.bad_header
  header = parse_header(section) else fail Fault.bad_header
  if not places.all(place => header.rectangle.top <= place.y <= header.rectangle.bottom) {
    fail Fault.bad_table
  }

  (header, places)
}

// Returns the section without its checksum, or none if that's missing or wrong.
fn read_section(file: SteadyFile, start: Size, end: Int) -> List<u8>? {
  size = end - start - checksum_size
  if size < 0 { return none }

  var section = try file.read_exact(start, end - start)
  checksum = section.load_le32(size)
  section.truncate(size)
  if crc.crc32(0, section) == checksum { section } else { none }
}

fn parse_table(offsets: [u8], table_start: Size) -> List<Place>? {
  claim if result is some(found) {
    is_table(offsets, table_start, found)
      and every i in 1..found.size { found[i - 1].y < found[i].y }
  }

  if offsets.size % table_entry_size != 0 { return none }

  // Each row ends where the next starts, so this works from the bottom up.
  var places = List<Place>(), end = table_start
  for i in reverse 0..offsets.size / table_entry_size {
    invariant is_table(offsets[12 * i..], table_start, places.reversed())
    invariant end == (places.last()?.start else table_start)
    invariant every at in 1..places.size { places[at].y < places[at - 1].y }

    y = i32.wrap(offsets.load_le32(i * table_entry_size))
    start = try Size.of(offsets.load_le64(i * table_entry_size + 4))
    if start >= end or (places.last() is some(below) and y >= below.y) { return none }
    places.push(Place { y, start, end })
    end = start
  }

  places.reversed()
}

fn parse_header(section: [u8]) -> Header? {
  if section.size < rectangle_size { return none }

  edges = [0, 4, 8, 12].map(at => i32.wrap(section.load_le32(at)))
  rectangle = try Rectangle.of(edges[0], edges[1], edges[2], edges[3])
  channels: List<Text> = (try section[rectangle_size..].utf8()).words().map(name => copy name)
  if not channels.all(headers.is_channel_name) { return none }

  header = Header(rectangle, channels)
  if header.channels == channels { header } else { none }
}
