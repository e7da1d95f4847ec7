fn header(left: i32, top: i32, right: i32, bottom: i32, channels: List<Text>) -> Header {
  Header(Rectangle { left, top, right, bottom }, channels)
}

test "a header lists each channel once, in the order of their names' bytes" {
  expect header(0, 0, 0, 0, ["b", "R", "c10", "c9", "R", "c1"]).channels
    == ["R", "b", "c1", "c10", "c9"]
}

test "a union has the smallest rectangle around them all, and each channel once" {
  smoke = header(-3, 0, 1, 1, ["R", "heat"])
  actor = header(5, -2, 6, 0, ["B", "R"])
  expect union([smoke, actor]) == header(-3, -2, 6, 1, ["B", "R", "heat"])
}

test "a union doesn't depend on the order" (a: Header, b: Header, c: Header) {
  expect union([a, b, c]) == union([c, a, b])
}

test "a rectangle has at least one pixel" {
  expect Rectangle.of(2, 3, 2, 3) is not none
  expect Rectangle.of(2, 3, 1, 3) is none
  expect Rectangle.of(2, 3, 2, 2) is none
}

test "colors follow their channels' names" {
  sample = Sample { x: 1, front: 2.0, back: each(2.0, 3.0), opacity: 0.5, color: [0.25, 0.75] }
  expect with_channels([sample], ["R", "B"], ["B", "G", "R"])
    == [Sample { ..sample, color: [0.75, 0.0, 0.25] }]
}

test "which names a channel may have" {
  expect is_channel_name(each("R", "diffuse.R", "key_light-2", "X"))
  expect not is_channel_name(each("", "1", "-a", "a,b", "a b", "é", "x", "y", "depth", "opacity"))
}
