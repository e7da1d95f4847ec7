import ./numbers { Opacity }

fn reprinted(text: Str) -> Text {
  image = parse(text)
  header_text(image.header) + image.rows.map(((y, row)) => row_text(y, row)).join("")
}

fn complaint(text: Str) -> Text {
  _ = parse(text) catch mistake { return mistake.text().unquoted() }
  "none"
}

test "channels, rows and samples are put in order, and hidden samples are kept" {
  expect reprinted("""
    # A puff of smoke

    rectangle -1 0 1 5
    channels R B
    1 5 9 0.5 0.25 0   # behind the next
    1 5 2.0 1 1e-1 -3
    -1 0 4 0 0 -0
    """)
    == """
      rectangle -1 0 1 5
      channels B R
      # x y depth opacity B R
      -1 0 4 0 0 0
      1 5 2 1 -3 0.1
      1 5 9 0.5 0 0.25

      """
}

test "a file from Windows, with tabs and no color channels" {
  expect reprinted("\u{feff}rectangle 0 0 0 0\r\nchannels\r\n0\t0\t1\t1\r\n")
    == "rectangle 0 0 0 0\nchannels\n# x y depth opacity\n0 0 1 1\n"
}

test "any sample reads back exactly" (
  x: i32,
  y: i32,
  depth: Number,
  opacity: Opacity,
  red: Number,
) {
  header = Header(Rectangle { left: x, top: y, right: x, bottom: y }, ["R"])
  row = Row([Sample { x, depth, opacity, color: [red] }])
  expect parse(header_text(header) + row_text(y, row)) == Image { header, rows: [(y, row)] }
}

test "mistakes in the header" {
  expect complaint(each("", "channels R", "rectangle 0 0 1"))
    == "line 1: expected `rectangle LEFT TOP RIGHT BOTTOM`"
  expect complaint("\nrectangle 1 0 0 0")
    == "line 2: a rectangle needs LEFT <= RIGHT and TOP <= BOTTOM"
  expect complaint("rectangle 0 0 2147483648 0")
    == "line 1: \"2147483648\" isn't a whole number that fits in 32 bits"
  expect complaint("rectangle 0 0 0 0\n" + each("", "0 0 1 1"))
    == "line 2: expected `channels NAME...`"
  expect complaint("rectangle 0 0 0 0\nchannels R G R") == "line 2: the channel R is listed twice"
  expect parse("rectangle 0 0 0 0\nchannels depth") fails Mistake {
    line_number: 2,
    problem: :bad_channel("depth"),
  }
}

test "mistakes in a sample" {
  start = "rectangle 0 0 1 1\nchannels R\n"
  expect complaint(start + "0 0 1 1")
    == "line 3: expected 5 values (x, y, depth, opacity and one for each channel), but found 4"
  expect parse(start + "0 0 1 1 0 0") fails Mistake { problem: :wrong_count(5, 6), .. }
  expect complaint(start + "0.5 0 1 1 0")
    == "line 3: \"0.5\" isn't a whole number that fits in 32 bits"
  expect complaint(start + "0 2 1 1 0") == "line 3: the pixel (0, 2) is outside the rectangle"
  expect complaint(start + "-1 0 1 1 0") == "line 3: the pixel (-1, 0) is outside the rectangle"
  expect complaint(start + each("0 0 nan 1 0", "0 0 1 1 nan"))
    == "line 3: \"nan\" isn't a number that fits in a 32-bit float"
  expect complaint(start + "0 0 1 1.5 0") == "line 3: \"1.5\" isn't an opacity from 0 to 1"
}
