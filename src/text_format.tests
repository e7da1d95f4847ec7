import ./numbers { Opacity }

fn reprinted(text: Str) -> Text {
  image = parse(text)
  header_text(image.header) + image.rows.map(((y, row)) => row_text(y, row)).join("") + end_text
}

fn complaint(text: Str) -> Text {
  _ = parse(text) catch mistake { return mistake.text().unquoted() }
  "none"
}

test "channels, rows and samples are put in order, and hidden samples are kept" {
  expect reprinted("""
    # A puff of smoke

    rectangle -1 0 1 5
    channels R B
    1 5 9 0.5 0.25 0   # behind the next
    1 5 2.0 1 1e-1 -3
    -1 0 4 0 0 -0
    """)
    == """
      begin
      rectangle -1 0 1 5
      channels B R
      # x y depth opacity B R
      -1 0 4 0 0 0
      1 5 2 1 -3 0.1
      1 5 9 0.5 0 0.25
      end

      """
}

test "a file from Windows, with tabs and no color channels" {
  expect reprinted("\u{feff}rectangle 0 0 0 0\r\nchannels\r\n0\t0\t1\t1\r\n")
    == "begin\nrectangle 0 0 0 0\nchannels\n# x y depth opacity\n0 0 1 1\nend\n"
}

test "any sample reads back exactly" (
  x: i32,
  y: i32,
  depth: Number,
  opacity: Opacity,
  red: Number,
) {
  header = Header(Rectangle { left: x, top: y, right: x, bottom: y }, ["R"])
  row = Row([Sample { x, front: depth, back: depth, opacity, color: [red] }])
  expect parse(header_text(header) + row_text(y, row) + end_text)
    == Image { header, rows: [(y, row)] }
}

const unmarked = "rectangle 0 0 0 1\nchannels R\n0 0 5 1 0.5\n"

test "the marks change nothing, whatever blank lines and comments are around them" {
  begin = each("begin\n", "\u{feff}begin\r\n", "# end\n\n\t begin # take 3\n\n")
  end = each("end", "end\n", "end\r\n", "\n# begin\n end # of take 3\n\n# end")
  expect parse(begin + unmarked + end) == parse(unmarked)
}

test "text that has `begin` and no `end` was cut short, wherever that was" {
  text = "begin\n{unmarked}# end\nend"
  for size in "begin".size..text.size {
    expect parse(text[..size]) fails Mistake { problem: :cut_short, .. }
  }

  expect complaint("begin\n{unmarked}")
    == "line 5: the text was cut short: it has `begin`, but no `end`"
}

test "words after `end` are refused" {
  words = each("0 1 5 1 0.5", "end", "begin", "thanks")
  expect complaint("begin\n{unmarked}end\n\n# more\n{words}\n")
    == "line 8: only comments may come after `end`"
  expect complaint("begin\n{unmarked}end {words}\n") == "line 5: only comments may come after `end`"
}

test "a mark that's out of place is refused" {
  expect complaint("{unmarked}end\n") == "line 4: this `end` has no `begin` before the rectangle"
  expect complaint("{unmarked}begin\nend\n")
    == "line 4: `begin` can only come once, before the rectangle"
  expect complaint("begin\n{unmarked}begin\n{unmarked}end\n")
    == "line 5: `begin` can only come once, before the rectangle"
  expect parse(each("end\n{unmarked}", "begin now\n{unmarked}end")) fails Mistake {
    line_number: 1,
    problem: :no_rectangle,
  }

  expect parse(each("begin\nbegin\n{unmarked}end", "begin\nend\n# done")) fails Mistake {
    line_number: 2,
    problem: :no_rectangle,
  }

  expect parse("rectangle 0 0 0 0\n{each("begin", "end")}\nchannels\nend") fails Mistake {
    line_number: 2,
    problem: :no_channels,
  }
}

test "of a stray mark and another mistake, the first is reported" {
  expect parse("{unmarked}0 0\nend") fails Mistake { line_number: 4, problem: :wrong_count(5, 2) }
  expect parse("{unmarked}end\n0 0") fails Mistake { line_number: 4, problem: :stray_end }
}

test "mistakes in the header" {
  expect complaint(each("", "channels R", "rectangle 0 0 1"))
    == "line 1: expected `rectangle LEFT TOP RIGHT BOTTOM`"
  expect complaint("\nrectangle 1 0 0 0")
    == "line 2: a rectangle needs LEFT <= RIGHT and TOP <= BOTTOM"
  expect complaint("rectangle 0 0 2147483648 0")
    == "line 1: \"2147483648\" isn't a whole number that fits in 32 bits"
  expect complaint("rectangle 0 0 0 0\n" + each("", "0 0 1 1"))
    == "line 2: expected `channels NAME...`"
  expect complaint("rectangle 0 0 0 0\nchannels R G R") == "line 2: the channel R is listed twice"
  expect parse("rectangle 0 0 0 0\nchannels depth") fails Mistake {
    line_number: 2,
    problem: :bad_channel("depth"),
  }
}

test "mistakes in a sample" {
  start = "rectangle 0 0 1 1\nchannels R\n"
  expect complaint(start + "0 0 1 1")
    == "line 3: expected 5 values (x, y, depth, opacity and one for each channel), but found 4"
  expect parse(start + "0 0 1 1 0 0") fails Mistake { problem: :wrong_count(5, 6), .. }
  expect complaint(start + "0.5 0 1 1 0")
    == "line 3: \"0.5\" isn't a whole number that fits in 32 bits"
  expect complaint(start + "0 2 1 1 0") == "line 3: the pixel (0, 2) is outside the rectangle"
  expect complaint(start + "-1 0 1 1 0") == "line 3: the pixel (-1, 0) is outside the rectangle"
  expect complaint(start + each("0 0 nan 1 0", "0 0 1 1 nan"))
    == "line 3: \"nan\" isn't a number that fits in a 32-bit float"
  expect complaint(start + "0 0 1 1.5 0") == "line 3: \"1.5\" isn't an opacity from 0 to 1"
}

// ## Thick samples

fn with_depth(depth: Str) -> Text { "rectangle 0 0 0 0\nchannels\n0 0 {depth} 0.5" }

test "any thick sample reads back exactly" (a: Number, b: Number) {
  header = Header(Rectangle { left: 0, top: 0, right: 0, bottom: 0 }, [])
  row = Row([Sample { x: 0, front: min(a, b), back: max(a, b), opacity: 0.5, color: [] }])
  expect parse(header_text(header) + row_text(0, row) + end_text).rows == [(0, row)]
}

test "a range whose ends round alike is a point" {
  expect parse(with_depth(each("1000:1e3", "1000.00002:1000.00001", "1000.00001:1000.00002")))
    == parse(with_depth("1000"))
  expect reprinted(with_depth(each("-0:0", "0:-0", "1e-99:-1e-99"))) == reprinted(with_depth("0"))
}

test "mistakes in a range" {
  word = each("10:", ":10", ":", "1:2:3", "1::2", "1:2:", "1:inf", "nan:1", "1:1e39", "a:b")
  expect complaint(with_depth(word))
    == "line 3: \"{word}\" isn't FRONT:BACK, with two numbers that fit in 32-bit floats"
  expect complaint(with_depth("-10:-20"))
    == "line 3: \"-10:-20\" has a back that's nearer than its front"
}

// ## Lines and comments

table Ending | characters: Str {
  lf         | "\n"
  cr_lf      | "\r\n"
  cr         | "\r"
}

// Some programs end a line at these too.
table Lookalike       | characters: Str {
  nul                 | "\u{0}"
  vertical_tab        | "\u{b}"
  form_feed           | "\u{c}"
  record_separator    | "\u{1e}"
  next_line           | "\u{85}"
  line_separator      | "\u{2028}"
  paragraph_separator | "\u{2029}"
}

// A line that may have a sample of this red, and may have a comment.
data DrawnLine { red: Number?, comment: (Text, Lookalike)?, ending: Ending }

// These lines come after a rectangle and channels, which have a line each.
fn text_of(header_endings: [Ending; 2], lines: [DrawnLine]) -> Text {
  var text = "rectangle 0 0 0 0{header_endings[0].characters}"
  text += "channels R{header_endings[1].characters}"
  for line in lines {
    if line.red is some(red) { text += "0 0 5 1 {red} " }
    if line.comment is some((remark, lookalike)) {
      text += "#{remark.replace("\r", "").replace("\n", "")}{lookalike.characters}0 0 9 1 1"
    }

    if text.ends_with("\r") and line.ending == :lf { text += " " }  // Or they'd be one ending.
    text += line.ending.characters
  }

  text
}

test "just the sample lines are stored, however each line ends" (
  header_endings: [Ending; 2],
  lines: List<DrawnLine>,
) {
  text = text_of(header_endings, lines)
  image = parse(if each(true, false) { text[..] } else { text.trim_end() })
  reds = lines.filter_map(line => line.red).sorted_by(red => red)
  expect image.rows.flat_map(((_, row)) => row.samples)
    == reds.map(red => Sample { x: 0, front: 5.0, back: 5.0, opacity: 1.0, color: [red] })
}

test "each line ending counts once" (header_endings: [Ending; 2], lines: List<DrawnLine>) {
  text = text_of(header_endings, lines)
  expect complaint(text + "0 0 5 1 far").starts_with("line {lines.size + 3}: \"far\" isn't")
  expect complaint("begin\n" + text).starts_with("line {lines.size + 4}: the text was cut short")
}

// This has every kind of word.
const marked = "begin\nrectangle -1 0 10 0\nchannels R fog.G\n-1 0 2.5:4 0.5 1e-3 -1.25\nend"

test "no word is cut short by a #, wherever that is and whatever follows it" (tail: Text) {
  for at in 1..=marked.size {
    if marked[at - 1].is_space() { continue }
    line_number = marked[..at].count("\n") + 1

    // An `end` that's missing belongs after the last line.
    expect complaint("{marked[..at]}#{tail.words().list().join("")}{marked[at..]}").starts_with(
      if line_number == 5 { "line 6: the text was cut" } else { "line {line_number}:" }
    )
  }
}

test "a comment after white space changes nothing, even on a wrong line" (remark: Text) {
  comment = each(" #", "\t#", "\u{c}#", " ##") + remark.words().list().join(" ")
  for text in [copy marked, marked.replace("1.25", "1.#IND")] {
    commented = text.lines().map(line => line + comment).join("\n")
    expect complaint(commented) == complaint(text)
    if text == marked { expect parse(commented) == parse(text) }
  }
}

test "a comment may be indented by anything that a blank line may hold" {
  indent = each("", " \t", "\u{b}", "\u{a0}", "\u{3000}", "\u{feff}")
  expect parse("{unmarked}{indent}\n{indent}# a note#2\n") == parse(unmarked)
}

test "a byte order mark may be doubled" {
  expect parse("\u{feff}\u{feff}{unmarked}") == parse(unmarked)
}
