// Compares the commands with the plain model, on generated images.
import server/scenarios { CommandResult, run_command, write_file }
import /src/deep_file
import ./helpers {
  build, bytes_of, expect_dump_builds_again, printed, run_quietly, with_built, with_no_files,
}
import ./model {
  Coordinate, Edges, Element, Line, channels_of, edges_of, explanation, lines_at, lines_of,
  merged_text, names_text, painted, text_of, text_with,
}

// Has the test run twice: with the samples as they were drawn, and with all of them as points.
fn thick_or_not(take elements: [Element; 3]) -> [Element; 3] {
  if each(true, false) { return elements }
  for edit element in elements {
    for edit sample in element.drawn { sample.thickness = 0 }
  }

  elements
}

// The elements as images named a, b and c.
fn images_of(elements: [Element; 3]) -> List<(Text, Text)> {
  [("a", text_of(elements[0])), ("b", text_of(elements[1])), ("c", text_of(elements[2]))]
}

// ## The files that are written

test "a merge matches the model, in any order and in stages" (drawn: [Element; 3]) with scenarios {
  elements = thick_or_not(drawn)
  with_built(images_of(elements), () => {
    run_quietly("merge a.deep b.deep c.deep -o shot")
    expect run_command("dump shot") == CommandResult { stdout: merged_text(elements) }

    run_quietly("merge c.deep a.deep -o ca")
    for inputs in ["c.deep b.deep a.deep", "b.deep c.deep a.deep", "b.deep ca", "shot"] {
      run_quietly("merge {inputs} -o again")
      expect bytes_of("again") == bytes_of("shot")
    }
  })
}

// Beyond 16777216 only even numbers are floats, so the large offsets make ties and thin out ranges.
test "a shift gives the bytes of building with each depth moved" (element: Element) with scenarios {
  offset = each(0, -1, 16_777_216, -16_777_218)
  lines = lines_of(element).map(line => {
    Line { ..line, front: line.front + offset, back: line.back + offset }
  })

  with_no_files(() => {
    build("a", text_of(element))
    build("moved", text_with(element, lines))
    run_quietly("shift a --by {offset} -o shifted")
    expect bytes_of("shifted") == bytes_of("moved")
  })
}

test "what's written builds again from its dump, however its input was stored" (
  elements: [Element; 3],
  extra_rows: List<Coordinate>,
) with scenarios {
  command = each("merge", "merge b.deep c.deep", "shift --by 0", "shift --by 16777216")
  Edges { top, bottom, .. } = edges_of([elements[0]])
  ys = extra_rows.filter(y => top <= y <= bottom).map(y => i32(y))
  with_built(images_of(elements), () => {
    built = bytes_of("a.deep")
    write_file("foreign.deep", deep_file.from_elsewhere(built, ys))
    for input in ["a", "foreign"] {
      run_quietly("{command} {input}.deep -o {input}.out")
      expect_dump_builds_again("{input}.out")
    }

    expect bytes_of("foreign.out") == bytes_of("a.out")
  })
}

// ## What's printed

fn millionths(word: Str) -> Int? {
  (whole, some(places)) = word.cut('.') else return none
  if places.size == 6 { "{whole}{places}".to_int() } else { none }
}

// What's printed of a pixel has to match exactly, unless it has a thick sample. Then logarithms
// come into it, so a number with six places may be 0.000001 out.
fn expect_line(found: Str, expected: Str, pixel: [Line]) {
  if pixel.all(line => line.front == line.back) { expect found == expected }

  found_words = found.replace(",", " , ").words().map(word => copy word)
  expected_words = expected.replace(",", " , ").words().map(word => copy word)
  expect found_words.size == expected_words.size
  for i, word in found_words {
    if millionths(word) is some(a) and millionths(expected_words[i]) is some(b) {
      expect (a - b).abs() <= 1
    } else {
      expect word == expected_words[i]
    }
  }
}

test "a merged table matches painting every sample" (drawn: [Element; 3]) with scenarios {
  elements = thick_or_not(drawn)
  Edges { left, top, right, bottom } = edges_of(elements)
  with_built(images_of(elements), () => {
    run_quietly("merge a.deep b.deep c.deep -o shot")
    ended = run_command("flatten shot")
    lines = ended.stdout.lines()
    expect ended == printed(lines.join("\n"))
    expect lines[0] == "x,y,opacity{names_text(channels_of(elements)).replace(" ", ",")}"

    var at = 1
    for y in top..=bottom {
      for x in left..=right {
        values = painted(elements, x, y).map(value => value.to_fixed(6)).join(",")
        expect_line(lines[at], "{x},{y},{values}", lines_at(elements, x, y))
        at += 1
      }
    }

    expect lines.size == at
  })
}

test "every pixel is explained as the model says, in either order" (drawn: [Element; 3])
    with scenarios {
  elements = thick_or_not(drawn)
  Edges { left, top, right, bottom } = edges_of(elements)
  with_built(images_of(elements), () => {
    for y in top..=bottom {
      for x in left..=right {
        explained = run_command("explain {x} {y} a.deep b.deep c.deep")
        expect explained.exit_code == 0
        found = explained.stdout.lines().map(line => line.words().list().join(" "))
        expected = explanation(elements, x, y)
        expect found.size == expected.size
        pixel = lines_at(elements, x, y)
        for i, line in found { expect_line(line, expected[i], pixel) }
        expect run_command("explain {x} {y} c.deep b.deep a.deep") == explained
      }
    }
  })
}

test "the last line of explain has just the numbers that flatten prints" (drawn: [Element; 3])
    with scenarios {
  with_built(images_of(drawn), () => {
    run_quietly("merge a.deep b.deep c.deep -o shot")
    table = run_command("flatten shot --skip-empty").stdout
    lines = table.lines().map(line => line.split(',').list())
    for cells in lines[1..] {
      named = List.filled_by(cells.size, i => "{lines[0][i]} {cells[i]}")
      expect run_command("explain {cells[0]} {cells[1]} a.deep b.deep c.deep").stdout
        .ends_with("flattened: {named[2..].join(", ")}\n")
    }
  })
}
