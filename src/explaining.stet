// Describes one pixel's layers: their order, what each adds, and which a merge would discard.
import unicode
import ./flattening { Composite, six_places }
import ./rows { Sample, Walls }
import ./showing
import ./text_format

pub data Layer { sample: Sample, file: Text }

// What becomes of a layer. `wall` is the position of the first opaque one.
type Fate =
  | in_front
  | cut_off_by(wall: Size)
  | opaque
  | level_with(wall: Size)
  | hidden_by(wall: Size)

spec fn samples_of(layers: [Layer]) -> List<Sample> { layers.map(layer => layer.sample) }

spec fn is_first_opaque(layers: [Layer], at: Int) -> Bool {
  layers.find_where(layer => layer.sample.opacity == 1.0) is some(first) and first == at
}

fn comes_before(a: Layer, b: Layer) -> Bool { a.sample < b.sample }

proof fn order_is_valid(layers: [Layer]) { claim is_strict_weak_order(layers, comes_before) }

// Puts one pixel's layers in order, and returns the fate of each.
fn judge(edit layers: List<Layer>) -> List<Fate> {
  proved require every a in layers {
    every b in layers { a.sample.x == b.sample.x }
  }

  claim is_permutation(layers, old layers) and result.size == layers.size
  claim every i in 1..layers.size { not (layers[i].sample < layers[i - 1].sample) }

  // A layer is called hidden just when a merge discards it, and the one that's blamed does hide it.
  claim every at, fate in result {
    (fate is :hidden_by(_)) == rows.is_hidden(layers[at].sample, samples_of(layers))
  }

  claim every at, fate in result {
    if fate is :hidden_by(wall) {
      wall < at and rows.is_hidden(layers[at].sample, [layers[wall].sample])
    }
  }

  // A layer is called cut off just when it's listed before the first opaque one, and its back is
  // beyond that one's front.
  claim every at, fate in result {
    every wall in 0..layers.size {
      (fate is :cut_off_by(blamed) and blamed == wall)
        == (is_first_opaque(layers, wall)
          and at < wall
          and layers[at].sample.back > layers[wall].sample.front)
    }
  }

  // Layers sort as a merge sorts their samples. Identical samples go by their files' names.
  layers.sort_by(layer => layer.file[..])
  proof order_is_valid(layers)
  layers.sort_with(comes_before)
  prove every later in 0..layers.size {
    every earlier in 0..later { not (layers[later].sample < layers[earlier].sample) }
  }

  prove every later in 0..layers.size {
    every earlier in 0..later { layers[earlier].sample.front <= layers[later].sample.front }
  }

  wall = layers.find_where(layer => layer.sample.is_opaque()) else layers.size

  // The first opaque layer is the nearest, so it hides all that any other does.
  var walls = Walls()
  if wall < layers.size { walls.add([layers[wall].sample]) }

  List.filled_by(layers.size, at => {
    if at < wall {
      is_cut_off = wall < layers.size and layers[at].sample.back > layers[wall].sample.front
      if is_cut_off { :cut_off_by(wall) } else { :in_front }
    } else if at == wall {
      :opaque
    } else if walls.hide(layers[at].sample) {
      :hidden_by(wall)
    } else {
      :level_with(wall)
    }
  })
}

pub fn explain(x: i32, y: i32, channels: [Text], take layers: List<Layer>) -> Text {
  proved require every layer in layers { layer.sample.x == x }

  if layers.is_empty() { return "pixel ({x}, {y}) has no samples\n" }
  fates = judge(edit layers)
  pixel = layers.map(layer => layer.sample)
  shares = showing.shares_of(pixel)

  titles: List<Text> = ["layer", "file", "depth", "opacity"]
  var lines: List<List<Text>> = [titles + channels + ["showing"]]
  for at, layer in layers {
    Sample { opacity, color, .. } = layer.sample
    var depth = ""
    text_format.add_depth(edit depth, layer.sample)
    var line: List<Text> = ["{at + 1}", layer.file, depth, "{opacity}"]
    line += color.map(value => "{value}")
    line.push(six_places(shares[at]))
    if remark(fates[at]) is some(text) { line.push(text) }
    lines.push(line)
  }

  "pixel ({x}, {y}) has {layers.size.with_noun("layer", "layers")}, from near to far\n"
    + unicode.format_table(lines, [])
    + summary(channels, flattening.flattened(pixel, channels.size))
}

fn remark(fate: Fate) -> Text? {
  match fate {
    :in_front => none
    :cut_off_by(wall) => "cut off by layer {wall + 1}, but a merge keeps it whole"
    :opaque => "opaque"
    :level_with(wall) => "covered by layer {wall + 1}, but level with it, so a merge keeps it"
    :hidden_by(wall) => "hidden by layer {wall + 1}, so a merge discards it"
  }
}

fn summary(channels: [Text], composite: Composite) -> Text {
  var text = "flattened: opacity {six_places(composite.opacity())}"
  for i, name in channels { text.add(", {name} {six_places(composite.color[i])}") }
  text + "\n"
}
