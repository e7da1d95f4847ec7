// A plain model of merging, flattening and explaining. It works in whole quarters and uses none of
// the program's code. With so few values, samples often share a pixel and tie.

// ## Elements, which are the images that a test draws

pub type Few = Int where 0 <= it <= 2
pub type Coordinate = Int where -2 <= it <= 2

pub data Drawn {
  x: Coordinate,
  y: Coordinate,
  front: Few,
  thickness: Few,
  halves_opaque: Few,
  quarters: [Few; 3],
}

// The rectangle lies between any two corners, so files may nest, cross, touch or lie apart. A
// sample that's drawn outside it is moved to its edge.
pub data Element {
  xs: [Coordinate; 2],
  ys: [Coordinate; 2],
  has_channel: [Bool; 3],
  drawn: List<Drawn>,
}

pub data Edges { left: Int, top: Int, right: Int, bottom: Int }

pub fn edges_of(elements: [Element]) -> Edges {
  xs = elements.flat_map(element => element.xs.map(x => Int(x))).sorted()
  ys = elements.flat_map(element => element.ys.map(y => Int(y))).sorted()
  Edges { left: xs[0], top: ys[0], right: xs[xs.size - 1], bottom: ys[ys.size - 1] }
}

fn Edges.line(self) -> Text { "rectangle {@left} {@top} {@right} {@bottom}\n" }

// One sample's line of text. Lines are ordered by their fields, from first to last.
pub data Line { x: Int, y: Int, front: Int, back: Int, halves_opaque: Int, quarters: [Int; 3] }

Line is Ordered

fn Line.is_at(self, x: Int, y: Int) -> Bool { @x == x and @y == y }

fn Line.is_point(self) -> Bool { @front == @back }

fn Line.is_opaque(self) -> Bool { @halves_opaque == 2 }

fn Line.opacity(self) -> F64 { F64(@halves_opaque) / 2.0 }

fn Line.color(self, channel: Int) -> F64 { F64(@quarters[channel]) / 4.0 }

const channel_names = ["B", "G", "R"]

pub fn lines_of(element: Element) -> List<Line> {
  Edges { left, top, right, bottom } = edges_of([element])
  element.drawn.map(sample => {
    var quarters = [0; 3]
    for i in 0..3 {
      if element.has_channel[i] { quarters[i] = sample.quarters[i] }
    }

    front = sample.front - 1
    Line {
      x: Int(sample.x).clamp(left, right),
      y: Int(sample.y).clamp(top, bottom),
      front,
      back: front + sample.thickness,
      halves_opaque: sample.halves_opaque,
      quarters,
    }
  })
}

// The depth, the opacity and the colors in these channels.
fn Line.values(self, channels: [Int]) -> Text {
  depth = if @is_point() { "{@front}" } else { "{@front}:{@back}" }
  "{depth} {@opacity()}" + channels.map(i => " {@color(i)}").join("")
}

fn lines_text(lines: [Line], channels: [Int]) -> Text {
  lines.map(line => "{line.x} {line.y} {line.values(channels)}\n").join("")
}

pub fn names_text(channels: [Int]) -> Text { channels.map(i => " {channel_names[i]}").join("") }

pub fn text_of(element: Element) -> Text { text_with(element, lines_of(element)) }

// The element's text, with these lines in place of its own. The channels are listed backward, to
// see that they're matched by name.
pub fn text_with(element: Element, lines: [Line]) -> Text {
  channels = [2, 1, 0].filter(i => element.has_channel[i])
  edges_of([element]).line() + "channels{names_text(channels)}\n" + lines_text(lines, channels)
}

pub fn channels_of(elements: [Element]) -> List<Int> {
  [0, 1, 2].filter(i => elements.any(element => element.has_channel[i]))
}

// ## Merging

fn is_discarded(line: Line, all: [Line]) -> Bool {
  all.any(wall => wall.is_at(line.x, line.y) and wall.is_opaque() and wall.front < line.front)
}

pub fn merged_text(elements: [Element]) -> Text {
  channels = channels_of(elements)
  all = elements.flat_map(element => lines_of(element))
  kept = all.filter(line => not is_discarded(line, all))

  "begin\n"
    + edges_of(elements).line()
    + "channels{names_text(channels)}\n# x y depth opacity{names_text(channels)}\n"
    + lines_text(kept.sorted_by(line => (line.y, line)), channels)
    + "end\n"
}

// ## Flattening

pub fn lines_at(elements: [Element], x: Int, y: Int) -> List<Line> {
  elements.flat_map(element => lines_of(element)).filter(line => line.is_at(x, y)).sorted()
}

data Coat { opacity: F64, color: F64 }

// The stretch from `depth` to the next whole depth.
fn stretch(lines: [Line], colors: [F64], depth: Int) -> Coat {
  var density = 0.0, light = 0.0
  for at, line in lines {
    if line.is_opaque() or not (line.front <= depth < line.back) { continue }
    length = F64(line.back - line.front)
    a = line.opacity()
    d = -(1.0 - a).ln()
    density += d / length
    light += (if a == 0.0 { colors[at] } else { colors[at] * d / a }) / length
  }

  opacity = 1.0 - (-density).exp()
  Coat { opacity, color: if density == 0.0 { light } else { light * opacity / density } }
}

// Returns a pixel's opacity and color, if its lines had these colors. It paints from far to near,
// which is the opposite way to the program, and discards nothing.
fn paint(lines: [Line], colors: [F64]) -> Coat {
  var coats = List<Coat>()
  for depth in -1..=3 {
    for at, line in lines {
      if line.front == depth and (line.is_point() or line.is_opaque()) {
        coats.push(Coat { opacity: line.opacity(), color: colors[at] })
      }
    }

    coats.push(stretch(lines, colors, depth))
  }

  var total = Coat { opacity: 0.0, color: 0.0 }
  for coat in reverse coats {
    total.opacity = coat.opacity + (1.0 - coat.opacity) * total.opacity
    total.color = coat.color + (1.0 - coat.opacity) * total.color
  }

  total
}

// Returns the pixel's opacity, and then its color in each channel.
pub fn painted(elements: [Element], x: Int, y: Int) -> List<F64> {
  lines = lines_at(elements, x, y)
  totals = [0, 1, 2].map(i => paint(lines, lines.map(line => line.color(i))))
  [totals[0].opacity] + channels_of(elements).map(i => totals[i].color)
}

// ## Explaining

fn remark_in_front(line: Line, lines: [Line]) -> Text {
  wall = lines.find_where(other => other.is_opaque()) else return ""
  if line.back <= lines[wall].front { return "" }
  " cut off by layer {wall + 1}, but a merge keeps it whole"
}

// The lines that explain a pixel, with one space between words.
pub fn explanation(elements: [Element], x: Int, y: Int) -> List<Text> {
  var layers = List<(Line, Text)>()
  for i, name in ["a.deep", "b.deep", "c.deep"] {
    for line in lines_of(elements[i]) {
      if line.is_at(x, y) { layers.push((line, name)) }
    }
  }

  if layers.is_empty() { return ["pixel ({x}, {y}) has no samples"] }
  layers.sort()
  lines = layers.map(((line, _)) => line)
  channels = channels_of(elements)
  var expected: List<Text> = [
    "pixel ({x}, {y}) has {lines.size.with_noun("layer", "layers")}, from near to far",
    "layer file depth opacity{names_text(channels)} showing",
  ]

  for at, (line, name) in layers {
    wall = lines[..at].find_where(nearer => nearer.is_opaque())
    showing = paint(lines, List.filled_by(lines.size, i => if i == at { 1.0 } else { 0.0 })).color
    remark = match (wall, is_discarded(line, lines)) {
      (none, _) => if line.is_opaque() { " opaque" } else { remark_in_front(line, lines) }
      (some(first), true) => " hidden by layer {first + 1}, so a merge discards it"
      (some(first), false) =>
        " covered by layer {first + 1}, but level with it, so a merge keeps it"
    }

    expected.push("{at + 1} {name} {line.values(channels)} {showing.to_fixed(6)}{remark}")
  }

  totals = painted(elements, x, y).map(value => value.to_fixed(6))
  var summary = "flattened: opacity {totals[0]}"
  for i, channel in channels { summary += ", {channel_names[channel]} {totals[i + 1]}" }
  expected + [summary]
}
