// An image as text:
//
//     begin
//     rectangle LEFT TOP RIGHT BOTTOM
//     channels NAME...
//     X Y DEPTH OPACITY COLOR...
//     end
//
// There's a line for each sample, in any order. A thick sample's DEPTH is FRONT:BACK. A # starts a
// comment at the start of a line or after white space. The marks `begin` and `end` show that the
// text is whole. It may have both or neither.
import ./headers { Header, Rectangle }
import ./numbers { Number }
import ./rows { Row, Sample }

// `rows` has the rows that hold samples, from top to bottom, each with its y.
pub type Image { pub readonly header: Header, pub readonly rows: List<(i32, Row)> }
  claim @header.fits_ys(@rows.map(row => row.0))
  claim every (y, row) in @rows { @header.fits_row(y, row) }

pub type Problem =
  | cut_short
  | after_end
  | stray_begin
  | stray_end
  | no_rectangle
  | inside_out
  | no_channels
  | bad_channel(Text)
  | repeated_channel(Text)
  | wrong_count(expected: Int, found: Int)
  | bad_coordinate(Text)
  | outside(x: i32, y: i32)
  | bad_number(Text)
  | bad_range(Text)
  | backward_range(Text)
  | bad_opacity(Text)

pub data Mistake { line_number: Int, problem: Problem }

pub Mistake is Shown {
  fn text(self) -> LogLine { "line {@line_number}: {message(@problem)}" }
}

fn message(problem: Problem) -> LogLine {
  match problem {
    :cut_short => "the text was cut short: it has `begin`, but no `end`"
    :after_end => "only comments may come after `end`"
    :stray_begin => "`begin` can only come once, before the rectangle"
    :stray_end => "this `end` has no `begin` before the rectangle"
    :no_rectangle => "expected `rectangle LEFT TOP RIGHT BOTTOM`"
    :inside_out => "a rectangle needs LEFT <= RIGHT and TOP <= BOTTOM"
    :no_channels => "expected `channels NAME...`"
    :bad_channel(name) => "{name} can't name a channel: use a letter and then letters, digits, _ . or -, but not x, y, depth or opacity"
    :repeated_channel(name) => "the channel {name} is listed twice"
    :wrong_count(expected, found) => "expected {expected} values (x, y, depth, opacity and one for each channel), but found {found}"
    :bad_coordinate(word) => "{word} isn't a whole number that fits in 32 bits"
    :outside(x, y) => "the pixel ({x}, {y}) is outside the rectangle"
    :bad_number(word) => "{word} isn't a number that fits in a 32-bit float"
    :bad_range(word) => "{word} isn't FRONT:BACK, with two numbers that fit in 32-bit floats"
    :backward_range(word) => "{word} has a back that's nearer than its front"
    :bad_opacity(word) => "{word} isn't an opacity from 0 to 1"
  }
}

// ## Lines and comments

const line_breaks = ascii_set("\r\n")

// A line ends at LF, CR LF or a lone CR. `Str.lines` doesn't end one at a lone CR.
fn lines_of(text: Str) -> List<Str> {
  var lines = List<Str>(), rest = text
  while not rest.is_empty() {
    end = rest.find_in(line_breaks) else rest.size
    lines.push(rest[..end])
    rest = rest[end..].trim_prefix("\r").trim_prefix("\n")
  }

  lines
}

// A # that doesn't start a word is part of it, as in `1.#QNAN`.
fn without_comment(line: Str) -> Str {
  first = line.find('#') else return line
  if line[..first].is_blank() { return line[..first] }

  for at in first..line.size {
    if line[at] == '#' and line[at - 1].is_space() { return line[..at] }
  }

  line
}

// A line that has more than white space and a comment.
data Line { number: Int, words: List<Text> }

fn Line.mistake(self, problem: Problem) -> Mistake { Mistake { line_number: @number, problem } }

// The lines that are still to be read are `all[at..]`.
type Lines { all: [Str], at: Size = 0 }

fn Lines.next(edit self) -> Line? {
  while @at < @all.size {
    content = without_comment(@all[@at])
    @at += 1
    if not content.is_blank() {
      return Line { number: @at, words: content.words().map(word => copy word) }
    }
  }

  none
}

// Whatever is missing belongs after the last line.
fn Lines.missing(self, problem: Problem) -> Mistake {
  Mistake { line_number: @all.size + 1, problem }
}

// ## The marks

// Returns the lines between the marks, or all of them if the text doesn't start with `begin`. This
// comes before those lines are parsed, so that one that's cut in two is reported as a cut.
fn between_marks(all: [Str]) -> Lines {
  var head = Lines { all }
  if head.next() is not some(Line { words: ["begin"], .. }) { return Lines { all } }

  end_at = all.find_where(line => without_comment(line).words().first() == "end")
    else fail head.missing(:cut_short)

  // No word may follow `end`, on its own line or on a later one.
  var tail = Lines { all, at: end_at }
  if tail.next() is some(end) and end.words.size > 1 { fail end.mistake(:after_end) }
  if tail.next() is some(later) { fail later.mistake(:after_end) }

  Lines { all: all[..end_at], at: head.at }
}

// A mark among the samples is refused when its line is reached, so an earlier mistake comes first.
fn refuse_stray_mark(line: Line) {
  if line.words is ["begin"] { fail line.mistake(:stray_begin) }
  if line.words is ["end"] { fail line.mistake(:stray_end) }
}

// ## Reading

// Reads an image, and puts its channels and samples in order. Hidden samples are kept.
pub fn parse(text: Str) -> Image {
  // A tool may have added a byte order mark to text that already had one.
  all = lines_of(text.trim_prefix("\u{feff}").trim_prefix("\u{feff}"))
  parse_lines(between_marks(all))
}

fn parse_lines(take lines: Lines) -> Image {
  first = lines.next() else fail lines.missing(:no_rectangle)
  rectangle = parse_rectangle(first.words) catch problem { fail first.mistake(problem) }
  second = lines.next() else fail lines.missing(:no_channels)
  listed = parse_channels(second.words) catch problem { fail second.mistake(problem) }

  var by_row = Map<i32, List<Sample>>()
  while lines.next() is some(line) {
    invariant every y, samples in by_row {
      rectangle.top <= y <= rectangle.bottom
        and every sample in samples { rectangle.contains(sample.x, y) }
    }

    refuse_stray_mark(line)
    (y, sample) = parse_sample(line.words, listed.size) catch problem { fail line.mistake(problem) }
    if not rectangle.contains(sample.x, y) { fail line.mistake(:outside(sample.x, y)) }
    by_row.get_or_insert(y, []).push(sample)
  }

  header = Header(rectangle, listed)
  var filled =
    by_row.map((y, samples) => (y, Row(headers.with_channels(samples, listed, header.channels))))
  filled.sort_by(((y, _)) => y)
  Image { header, rows: filled }
}

fn parse_rectangle(words: [Text]) -> Rectangle {
  ["rectangle", left, top, right, bottom] = words else fail Problem.no_rectangle
  Rectangle.of(coordinate(left), coordinate(top), coordinate(right), coordinate(bottom))
    else fail Problem.inside_out
}

fn parse_channels(words: [Text]) -> List<Text> {
  if words is not ["channels", ..] { fail Problem.no_channels }

  var names = Set<Text>()
  for name in words[1..] {
    if not headers.is_channel_name(name) { fail Problem.bad_channel(name) }
    if not names.add(name) { fail Problem.repeated_channel(name) }
  }

  names.keys()
}

fn parse_sample(words: [Text], channel_count: Size) -> (i32, Sample) {
  expected = 4 + channel_count
  if words.size != expected { fail Problem.wrong_count(expected, words.size) }

  x = coordinate(words[0])
  y = coordinate(words[1])
  (front, back) = parse_depth(words[2])
  opacity = numbers.parse_opacity(words[3]) else fail Problem.bad_opacity(words[3])
  (y, Sample { x, front, back, opacity, color: words[4..].map(word => number(word)) })
}

// Returns the front and the back, which are compared after they're rounded.
fn parse_depth(word: Str) -> (Number, Number) {
  if numbers.parse(word) is some(depth) { return (depth, depth) }

  (first, some(second)) = word.cut(':') else fail Problem.bad_number(word)
  front = numbers.parse(first) else fail Problem.bad_range(word)
  back = numbers.parse(second) else fail Problem.bad_range(word)
  if back < front { fail Problem.backward_range(word) }
  (front, back)
}

fn coordinate(word: Str) -> i32 {
  value = word.to_int() else fail Problem.bad_coordinate(word)
  i32.of(value) else fail Problem.bad_coordinate(word)
}

fn number(word: Str) -> Number { numbers.parse(word) else fail Problem.bad_number(word) }

// ## Printing

// Returns the lines that an image starts with.
pub fn header_text(header: Header) -> Text {
  Rectangle { left, top, right, bottom } = header.rectangle
  names = header.channels.map(name => " {name}").join("")
  "begin\nrectangle {left} {top} {right} {bottom}\nchannels{names}\n# x y depth opacity{names}\n"
}

// This vouches for the lines before it, so it's only printed once every row has been.
pub const end_text = "end\n"

// Returns a line for each sample. The numbers read back exactly.
pub fn row_text(y: i32, row: Row) -> Text {
  var text = ""
  for sample in row.samples {
    text.add("{sample.x} {y} ")
    add_depth(edit text, sample)
    text.add(" {sample.opacity}")
    for value in sample.color { text.add(" {value}") }
    text.push('\n')
  }

  text
}

pub fn add_depth(edit text: Text, sample: Sample) {
  text.add("{sample.front}")
  if sample.is_thick() { text.add(":{sample.back}") }
}
