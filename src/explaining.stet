// Describes one pixel's layers: their order, what each adds, and which a merge would discard.
import unicode
import ./flattening { Composite, six_places }
import ./rows { Sample }

pub data Layer { sample: Sample, file: Text }

// Layers sort as a merge sorts their samples. Identical samples go by their files' names.
Layer is Ordered

pub fn explain(x: i32, y: i32, channels: [Text], take layers: List<Layer>) -> Text {
  if layers.is_empty() { return "pixel ({x}, {y}) has no samples\n" }
  layers.sort()

  titles: List<Text> = ["layer", "file", "depth", "opacity"]
  var lines: List<List<Text>> = [titles + channels + ["showing"]]
  var composite = Composite(channels.size)
  wall = layers.find_where(layer => layer.sample.is_opaque())
  for at, layer in layers {
    Sample { depth, opacity, color, .. } = layer.sample
    var line: List<Text> = ["{at + 1}", layer.file, "{depth}", "{opacity}"]
    line += color.map(value => "{value}")
    line.push(six_places(composite.showing))
    if wall is some(first) and at >= first { line.push(remark(layers, at, first)) }
    lines.push(line)
    composite.add_behind(layer.sample)
  }

  "pixel ({x}, {y}) has {layers.size.with_noun("layer", "layers")}, from near to far\n"
    + unicode.format_table(lines, [])
    + summary(channels, composite)
}

// Says what becomes of a layer that isn't in front of `wall`, which is the first opaque one.
fn remark(layers: [Layer], at: Int, wall: Int) -> Text {
  if at == wall {
    "opaque"
  } else if layers[wall].sample.hides(layers[at].sample) {
    "hidden by layer {wall + 1}, so a merge discards it"
  } else {
    "covered by layer {wall + 1}, but level with it, so a merge keeps it"
  }
}

fn summary(channels: [Text], composite: Composite) -> Text {
  var text = "flattened: opacity {six_places(composite.opacity())}"
  for i, name in channels { text.add(", {name} {six_places(composite.color[i])}") }
  text + "\n"
}
