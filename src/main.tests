// These tests run the real main on a simulated machine.
import codec
import server/scenarios { read_file, read_file_bytes, run_command, write_file }
import ./end_to_end/helpers {
  all_files, build, bytes_of, expect_cut_short, expect_dump_builds_again, printed, refused,
  run_quietly, smoke, smoke_and_actor, three_rows, with_built, with_no_files,
}

test "two elements are built, explained, merged and flattened" with scenarios {
  wisps = """
    rectangle -1 0 0 0
    channels R
    -1 0 1 0.999999999 0.5
    -1 0 2 1 1
    0 0 3 1 0.5
    0 0 3 0.5 0.25
    """
  with_built([("smoke", wisps)], () => {
    build("set.deep", "rectangle 0 0 1 2\nchannels B\n0 0 3 1 0.75\n0 0 4 0.5 0.5\n1 2 -0 0 2\n")
    expect run_command("explain 0 0 set.deep smoke.deep") == printed("""
      pixel (0, 0) has 4 layers, from near to far
      layer  file        depth  opacity  B     R     showing
      1      smoke.deep  3      0.5      0     0.25  1.000000
      2      smoke.deep  3      1        0     0.5   0.500000  opaque
      3      set.deep    3      1        0.75  0     0.000000  covered by layer 2, but level with it, so a merge keeps it
      4      set.deep    4      0.5      0.5   0     0.000000  hidden by layer 2, so a merge discards it
      flattened: opacity 1.000000, B 0.000000, R 0.500000
      """)

    // This pixel is in neither file's rectangle, but is in the merged one.
    expect run_command("explain -1 2 set.deep smoke.deep")
      == printed("pixel (-1, 2) has no samples")

    run_quietly("merge set.deep smoke.deep -o shot.deep")
    expect run_command("merge shot.deep smoke.deep -o ./shot.deep")
      == refused("\"./shot.deep\": the output can't be one of the inputs")
    expect run_command("dump shot.deep") == printed("""
      begin
      rectangle -1 0 1 2
      channels B R
      # x y depth opacity B R
      -1 0 1 0.99999994 0 0.5
      -1 0 2 1 0 1
      0 0 3 0.5 0 0.25
      0 0 3 1 0 0.5
      0 0 3 1 0.75 0
      1 2 0 0 2 0
      end
      """)
    expect run_command("flatten shot.deep --skip-empty") == printed("""
      x,y,opacity,B,R
      -1,0,1.000000,0.000000,0.500000
      0,0,1.000000,0.000000,0.500000
      1,2,0.000000,2.000000,0.000000
      """)
  })
}

// ## build and dump

test "a built file has every sample, even a hidden one" with scenarios {
  with_built(smoke_and_actor, () => {
    expect run_command("dump actor.deep") == printed("""
      begin
      rectangle 0 0 0 1
      channels B R
      # x y depth opacity B R
      0 0 5 1 1 0.5
      0 1 5 1 0 0.75
      0 1 6 0.5 0.5 0
      end
      """)
  })
}

test "a dump builds the same file again" with scenarios {
  with_built(smoke_and_actor, () => expect_dump_builds_again("smoke.deep"))
}

test "text with marks builds to the same bytes as text without" with scenarios {
  with_built(smoke_and_actor, () => {
    write_file(
      "a.txt",
      """
        # take 3

        begin  # marked
        rectangle 0 0 0 2
        channels R
        0 2 5 1 0.75
        0 0 5 1 0.125
        0 1 5 1 0.25
        end

        # done
        """,
    )
    run_quietly("build a.txt -o a.deep")
    build("plain.deep", three_rows)
    expect bytes_of("a.deep") == bytes_of("plain.deep")

    start = "begin\nrectangle 0 0 0 2\nchannels R\n# x y depth opacity R\n0 0 5 1 0.125\n"
    expect_cut_short(start + "0 1 5 1 0.25\n0 2 5 1 0.7")
    expect_cut_short(start + "# end\n")
    expect run_command("dump a.deep") == printed(start + "0 1 5 1 0.25\n0 2 5 1 0.75\nend")
  })
}

test "a channel may be named begin or end" with scenarios {
  with_no_files(() => {
    text = "rectangle 0 0 1 1\nchannels end begin"
    build("b.deep", text)
    expect run_command("dump b.deep")
      == printed("begin\nrectangle 0 0 1 1\nchannels begin end\n# x y depth opacity begin end\nend")
  })
}

test "a sample after `end` is refused, and so is an `end` with no `begin`" with scenarios {
  with_no_files(() => {
    text = "rectangle 0 0 0 1\nchannels R\n0 0 5 1 0.5\nend\n"
    expect run_command("build - -o c.deep", input: "begin\n{text}0 1 5 1 0.5\n")
      == refused("line 6: only comments may come after `end`")
    expect run_command("build - -o c.deep", input: text)
      == refused("line 4: this `end` has no `begin` before the rectangle")
    expect read_file_bytes("c.deep") is none
  })
}

test "a lone carriage return ends a comment" with scenarios {
  with_no_files(() => {
    start = "begin\nrectangle 0 0 1 0\nchannels R\n"
    text = start + "# take 3\r0 0 5 1 0.5\r1 0 5 1 0.25\nend\n"
    build("a.deep", text)
    expect run_command("dump a.deep")
      == printed(start + "# x y depth opacity R\n0 0 5 1 0.5\n1 0 5 1 0.25\nend")

    late = "begin\nrectangle 0 0 0 0\nchannels R\nend # done\r0 0 5 1 0.5\n"
    expect run_command("build - -o c.deep", input: late)
      == refused("line 5: only comments may come after `end`")
  })
}

test "a # inside a word is refused, as in a renderer's NaN" with scenarios {
  with_built(smoke_and_actor, () => {
    before = all_files()
    for word in ["1.#QNAN", "1.#INF", "-1.#IND00", "0.5#note"] {
      problem = "\"{word}\" isn't a number that fits in a 32-bit float"
      plain = "rectangle 0 0 0 0\nchannels R\n0 0 5 1 {word}\n"
      mixed = "rectangle 0 0 0 0\r\nchannels R\r\r0 0 1 0.5 0.5 #fine\r\n0 0 5 1 {word}\n"
      expect run_command("build - -o smoke.deep", input: plain) == refused("line 3: {problem}")
      expect run_command("build - -o c.deep", input: mixed) == refused("line 5: {problem}")
    }

    ended = run_command("build - -o c.deep", input: "rectangle 0 0 0 0\nchannels R#G B\n")
    expect ended.exit_code == 1 and ended.stderr.contains("line 2: \"R#G\" can't name a channel")
    expect_cut_short("begin\n{three_rows}end#done\n")
    expect all_files() == before
  })
}

test "a # starts a comment at the start of a line or after white space" with scenarios {
  with_no_files(() => {
    text = "#take#4\rbegin\t#marked\rrectangle 0 0 0 1\r\nchannels R G # B\r"
      + "0 1 2:4 0.5 0.25 0.125 #was 1.#INF\r0 0 5 1 1 0\rend #done\r"
    build("b.deep", text)
    expect run_command("dump b.deep") == printed("""
      begin
      rectangle 0 0 0 1
      channels G R
      # x y depth opacity G R
      0 0 5 1 0 1
      0 1 2:4 0.5 0.125 0.25
      end
      """)
  })
}

test "a mistake in the text leaves the old file alone" with scenarios {
  with_built(smoke_and_actor, () => {
    before = read_file_bytes("smoke.deep")
    write_file("bad.txt", smoke + "\n9 9 1 1 0 0")
    expect run_command("build bad.txt -o smoke.deep")
      == refused("line 6: the pixel (9, 9) is outside the rectangle")
    expect read_file_bytes("smoke.deep") == before
  })
}

test "a build won't overwrite its text" with scenarios {
  with_built(smoke_and_actor, () => {
    expect run_command("build smoke.txt -o ./smoke.txt")
      == refused("\"./smoke.txt\": the output can't be one of the inputs")
    expect read_file("smoke.txt") == smoke
  })
}

test "a missing file, the wrong kind of file, and a wrong command line" with scenarios {
  with_built(smoke_and_actor, () => {
    expect run_command("dump x") == refused("\"x\": no such file or folder")
    expect run_command("dump smoke.txt") == refused("\"smoke.txt\": not a deep pixel file")
    expect run_command(each("", "paint", "build smoke.txt")).exit_code == 2
    expect run_command("--help").stdout.contains("usage")
  })
}

// ## merge

test "a character stands in the smoke" with scenarios {
  with_built(smoke_and_actor, () => {
    run_quietly("merge smoke.deep actor.deep -o shot.deep")
    expect run_command("dump shot.deep") == printed("""
      begin
      rectangle 0 0 1 1
      channels B G R
      # x y depth opacity B G R
      0 0 2 0.5 0 0.125 0.25
      0 0 5 1 1 0 0.5
      1 0 5 0.25 0 0.125 0.125
      0 1 5 1 0 0 0.75
      end
      """)
  })
}

test "rectangles at the far corners merge into a small file" with scenarios {
  with_no_files(() => {
    for name in ["2147483647", "-2147483648"] {
      text = "rectangle {name} {name} {name} {name}\nchannels\n{name} {name} 1 1"
      build("at{name}", text)
    }

    run_quietly("merge at2147483647 at-2147483648 -o far")
    expect bytes_of("far").size == 112
    expect run_command("flatten far --skip-empty").stdout.lines().size == 3
    expect run_command("dump far") == printed("""
      begin
      rectangle -2147483648 -2147483648 2147483647 2147483647
      channels
      # x y depth opacity
      -2147483648 -2147483648 1 1
      2147483647 2147483647 1 1
      end
      """)
  })
}

test "a merge won't overwrite an input, and needs at least one" with scenarios {
  with_built(smoke_and_actor, () => {
    expect run_command("merge smoke.deep actor.deep -o actor.deep")
      == refused("\"actor.deep\": the output can't be one of the inputs")
    expect run_command("merge -o shot.deep").exit_code == 2
  })
}

// ## explain

test "a pixel's layers are listed with their files, in any order of files" with scenarios {
  files = each("smoke.deep actor.deep", "actor.deep smoke.deep")
  with_built(smoke_and_actor, () => {
    expect run_command("explain 0 0 {files}") == printed("""
      pixel (0, 0) has 3 layers, from near to far
      layer  file        depth  opacity  B  G      R     showing
      1      smoke.deep  2      0.5      0  0.125  0.25  1.000000
      2      actor.deep  5      1        1  0      0.5   0.500000  opaque
      3      smoke.deep  8      0.5      0  0.25   0.25  0.000000  hidden by layer 2, so a merge discards it
      flattened: opacity 1.000000, B 0.500000, G 0.125000, R 0.500000
      """)
  })
}

test "a layer that's level with an opaque one is covered, but kept" with scenarios {
  with_no_files(() => {
    text = "rectangle -1 -2 0 0\nchannels R\n-1 -2 3 1 0.75\n-1 -2 3 1 0.5"
    build("tie", text)
    expect run_command("explain -1 -2 tie") == printed("""
      pixel (-1, -2) has 2 layers, from near to far
      layer  file  depth  opacity  R     showing
      1      tie   3      1        0.5   1.000000  opaque
      2      tie   3      1        0.75  0.000000  covered by layer 1, but level with it, so a merge keeps it
      flattened: opacity 1.000000, R 0.500000
      """)
  })
}

test "ties between two files are explained and merged alike, in both orders" with scenarios {
  files = each("red blue", "blue red")
  with_no_files(() => {
    // The first pair is identical, the second differs in opacity, and the walls differ in color.
    red = "rectangle 0 0 0 0\nchannels R\n0 0 1 0.5 0\n0 0 2 0.25 0.25\n0 0 3 1 0.5"
    blue = "rectangle 0 0 1 1\nchannels B\n0 0 1 0.5 0\n0 0 2 0.5 0\n0 0 3 1 0.25\n0 0 4 1 1"
    build("red", red)
    build("blue", blue)
    expect run_command("explain 0 0 {files}") == printed("""
      pixel (0, 0) has 7 layers, from near to far
      layer  file  depth  opacity  B     R     showing
      1      blue  1      0.5      0     0     1.000000
      2      red   1      0.5      0     0     0.500000
      3      red   2      0.25     0     0.25  0.250000
      4      blue  2      0.5      0     0     0.187500
      5      red   3      1        0     0.5   0.093750  opaque
      6      blue  3      1        0.25  0     0.000000  covered by layer 5, but level with it, so a merge keeps it
      7      blue  4      1        1     0     0.000000  hidden by layer 5, so a merge discards it
      flattened: opacity 1.000000, B 0.000000, R 0.109375
      """)

    run_quietly("merge {files} -o tied")
    expect run_command("dump tied") == printed("""
      begin
      rectangle 0 0 1 1
      channels B R
      # x y depth opacity B R
      0 0 1 0.5 0 0
      0 0 1 0.5 0 0
      0 0 2 0.25 0 0.25
      0 0 2 0.5 0 0
      0 0 3 1 0 0.5
      0 0 3 1 0.25 0
      end
      """)
  })
}

test "a pixel that's empty, and one that's outside" with scenarios {
  with_built(smoke_and_actor, () => {
    expect run_command("explain 1 1 smoke.deep actor.deep")
      == printed("pixel (1, 1) has no samples")
    expect run_command("explain 1 1 smoke.deep")
      == refused("the pixel (1, 1) is outside the rectangle 0 0 1 0")
    expect run_command("explain 2147483648 0 smoke.deep").exit_code == 2
  })
}

// ## flatten

test "the table has every pixel, or just those with samples" with scenarios {
  with_built(smoke_and_actor, () => {
    run_quietly("merge smoke.deep actor.deep -o shot.deep")
    filled = """
      x,y,opacity,B,G,R
      0,0,1.000000,0.500000,0.125000,0.500000
      1,0,0.250000,0.000000,0.125000,0.125000
      0,1,1.000000,0.000000,0.000000,0.750000
      """
    expect run_command("flatten shot.deep --skip-empty") == printed(filled)
    run_quietly("flatten shot.deep -o shot.csv")
    expect read_file("shot.csv") == "{filled}\n1,1,0.000000,0.000000,0.000000,0.000000\n"
    expect run_command("flatten shot.deep -o shot.deep")
      == refused("\"shot.deep\": the output can't be one of the inputs")
  })
}

test "the table reaches the last possible pixel" with scenarios {
  with_no_files(() => {
    last = "2147483647"
    text = "rectangle 2147483646 {last} {last} {last}\nchannels\n{last} {last} 1 1"
    build("edge", text)
    expect run_command("flatten edge")
      == printed("x,y,opacity\n2147483646,{last},0.000000\n{last},{last},1.000000")
  })
}

// ## Thick samples

const thick_smoke = """
  rectangle 0 0 4 0
  channels R
  0 0 16:18 0.5 0.5
  0 0 10:20 0.75 0.75
  1 0 10:20 0.75 0.75
  2 0 -2:6 0 1
  3 0 5:9 1 1
  4 0 0:4 1e-30 1
  """

const thick_actor = """
  rectangle 0 0 4 0
  channels G
  0 0 15 1 1
  1 0 15:25 0.75 0.75
  2 0 0 0.5 0.5
  3 0 7 0.5 0.5
  3 0 5:12 0.25 0.25
  3 0 5:5 0.5 0.5
  4 0 1 1 1
  """

test "thick samples are merged whole, and mixed when they're flattened" with scenarios {
  with_built([("smoke", thick_smoke), ("actor", thick_actor)], () => {
    run_quietly("merge smoke.deep actor.deep -o shot.deep")
    expect run_command("dump shot.deep") == printed("""
      begin
      rectangle 0 0 4 0
      channels G R
      # x y depth opacity G R
      0 0 10:20 0.75 0 0.75
      0 0 15 1 1 0
      1 0 10:20 0.75 0 0.75
      1 0 15:25 0.75 0.75 0
      2 0 -2:6 0 0 1
      2 0 0 0.5 0.5 0
      3 0 5 0.5 0.5 0
      3 0 5:9 1 0 1
      3 0 5:12 0.25 0.25 0
      4 0 0:4 1e-30 0 1
      4 0 1 1 1 0
      end
      """)
    expect run_command("flatten shot.deep") == printed("""
      x,y,opacity,G,R
      0,0,1.000000,0.500000,0.500000
      1,0,0.937500,0.250000,0.687500
      2,0,0.500000,0.500000,0.625000
      3,0,1.000000,0.500000,0.500000
      4,0,1.000000,1.000000,0.250000
      """)
  })
}

test "smoke that runs on behind a wall is explained as cut off" with scenarios {
  with_built([("smoke", thick_smoke), ("actor", thick_actor)], () => {
    expect run_command("explain 0 0 actor.deep smoke.deep") == printed("""
      pixel (0, 0) has 3 layers, from near to far
      layer  file        depth  opacity  G  R     showing
      1      smoke.deep  10:20  0.75     0  0.75  0.666667  cut off by layer 2, but a merge keeps it whole
      2      actor.deep  15     1        1  0     0.500000  opaque
      3      smoke.deep  16:18  0.5      0  0.5   0.000000  hidden by layer 2, so a merge discards it
      flattened: opacity 1.000000, G 0.500000, R 0.500000
      """)
  })
}

test "smoke that ends at a thick wall, or starts level with it" with scenarios {
  with_no_files(() => {
    text = "rectangle 0 0 0 0\nchannels\n0 0 1:5 0.5\n0 0 5:7 0.5\n0 0 5:9 1\n0 0 5:12 0.5\n0 0 6 1"
    build("tie", text)
    expect run_command("explain 0 0 tie") == printed("""
      pixel (0, 0) has 5 layers, from near to far
      layer  file  depth  opacity  showing
      1      tie   1:5    0.5      1.000000
      2      tie   5:7    0.5      0.000000  cut off by layer 3, but a merge keeps it whole
      3      tie   5:9    1        0.500000  opaque
      4      tie   5:12   0.5      0.000000  covered by layer 3, but level with it, so a merge keeps it
      5      tie   6      1        0.000000  hidden by layer 3, so a merge discards it
      flattened: opacity 1.000000
      """)
  })
}

test "a range that's backward or lacks an end is refused, with its line" with scenarios {
  start = "rectangle 0 0 0 0\nchannels R\n"
  backward = start + "0 0 -20:-10 0.5 0.5\n0 0 20:10 0.5 0.5\n"
  endless = start + "0 0 1:2 0.5 0.5\n0 0 1000.00002:1000.00001 0.5 0.5\n0 0 10: 0.5 0.5\n"
  with_no_files(() => {
    expect run_command("build - -o bad.deep", input: backward)
      == refused("line 4: \"20:10\" has a back that's nearer than its front")
    expect run_command("build - -o bad.deep", input: endless)
      == refused("line 5: \"10:\" isn't FRONT:BACK, with two numbers that fit in 32-bit floats")
    expect read_file_bytes("bad.deep") is none
  })
}

test "a merge that discards every thick sample leaves no trace of them" with scenarios {
  with_no_files(() => {
    build("plain", three_rows)
    build("smoky", three_rows + "0 1 6:9 0.5 0.5")
    run_quietly("merge smoky -o merged")
    expect bytes_of("merged") == bytes_of("plain")
  })
}

// ## shift

const misplaced = """
  rectangle -1 0 2 3
  channels R G
  0 0 10:20 0.75 0.75 0
  0 0 15 1 0 1
  0 0 16:18 0.5 0.5 0
  -1 2 0.1 0.25 0.125 0.25
  2 2 -4:-2.5 0 1 0
  1 3 16777216 1 0.5 0.5
  """

test "a positive offset moves every sample farther" with scenarios {
  with_built([("smoke", misplaced)], () => {
    run_quietly("shift smoke.deep --by 2.5 -o far.deep")
    expect run_command("dump far.deep") == printed("""
      begin
      rectangle -1 0 2 3
      channels G R
      # x y depth opacity G R
      0 0 12.5:22.5 0.75 0 0.75
      0 0 17.5 1 1 0
      0 0 18.5:20.5 0.5 0 0.5
      -1 2 2.6 0.25 0.25 0.125
      2 2 -1.5:0 0 0 1
      1 3 16777218 1 0.5 0.5
      end
      """)
  })
}

test "a negative offset moves every sample nearer, even a hidden one" with scenarios {
  option = each("--by -10", "--by=-10", "--by -.1e2")
  with_built([("smoke", misplaced)], () => {
    run_quietly("shift smoke.deep {option} -o near.deep")
    expect run_command("explain 0 0 near.deep") == printed("""
      pixel (0, 0) has 3 layers, from near to far
      layer  file       depth  opacity  G  R     showing
      1      near.deep  0:10   0.75     0  0.75  0.666667  cut off by layer 2, but a merge keeps it whole
      2      near.deep  5      1        1  0     0.500000  opaque
      3      near.deep  6:8    0.5      0  0.5   0.000000  hidden by layer 2, so a merge discards it
      flattened: opacity 1.000000, G 0.500000, R 0.500000
      """)
  })
}

test "a shift by 0 gives the same bytes" with scenarios {
  zero = each("0", "-0", "+0.0", "-1e-99")
  with_built([("smoke", misplaced)], () => {
    run_quietly("shift smoke.deep --by {zero} -o same.deep")
    expect bytes_of("same.deep") == bytes_of("smoke.deep")
  })
}

test "neither a merge nor a shift keeps an empty row, even a shift by 0" with scenarios {
  command = each("merge", "shift --by 0", "shift --by 1")
  hex = "4445455050495831000000000000000000000000000000005265c18a4c"
    + "000000001cdf4421000000001d0000000000000095e26b9c2500000000000000"
  with_no_files(() => {
    write_file("foreign", codec.from_hex(hex) else panic("it's hexadecimal"))
    run_quietly("{command} foreign -o out")
    expect bytes_of("out").size == 41
    expect_dump_builds_again("out")
  })
}

// The offset rounds to 1, which makes the sum a half. Unrounded, it would give 16777218.
test "an offset is rounded before it's added" with scenarios {
  with_built([("smoke", misplaced)], () => {
    run_quietly("shift smoke.deep --by 1.00000001 -o far.deep")
    expect run_command("dump far.deep").stdout.contains("\n1 3 16777216 1 ")
  })
}

test "an offset that's missing, or isn't one 32-bit number, is a wrong command line"
    with scenarios {
  words = ["", "1e39", "-1e39", "nan", "inf", "1:2", "1:1", "1,5", "0x10", "far", "1 2"]
  with_built([("smoke", misplaced)], () => {
    for option in words.map(word => "--by {word}") + ["--by=", ""] {
      ended = run_command("shift smoke.deep {option} -o bad.deep")
      expect ended.exit_code == 2 and ended.stdout == ""
      expect read_file_bytes("bad.deep") is none
    }
  })
}

test "a sum that's too large names its pixel, and leaves every file as it was" with scenarios {
  with_built(smoke_and_actor, () => {
    sky = "rectangle 0 0 3 1\nchannels B\n0 0 5 1 1\n3 0 1:3e38 0.5 0.5\n1 1 3e38 1 1\n"
    build("sky.deep", sky)
    if each(true, false) { write_file("bad.deep", "an old output") }
    before = all_files()
    expect run_command("shift sky.deep --by 1e38 -o bad.deep")
      == refused("the pixel (3, 0) would have a depth that's too large for a 32-bit float")
    expect all_files() == before
  })
}

test "depths that a shift rounds together are stored as a build would store them" with scenarios {
  start = "rectangle 0 0 1 0\nchannels\n"
  near = start + "0 0 1 1\n0 0 1.00001 0.5\n1 0 1:1.00001 0.5"
  far = start + "0 0 1001 0.5\n0 0 1001 1\n1 0 1001 0.5"
  with_no_files(() => {
    build("near", near)
    build("far", far)
    run_quietly("shift near --by 1000 -o shifted")
    expect bytes_of("shifted") == bytes_of("far")
  })
}

test "a shift says nothing when a tie makes one solid replace another" with scenarios {
  with_no_files(() => {
    text = "rectangle 0 0 0 0\nchannels G R\n0 0 1 1 1 0\n0 0 1.00001 1 0 1"
    build("near", text)
    run_quietly("shift near --by 1000 -o far")
    expect run_command("flatten far") == printed("x,y,opacity,G,R\n0,0,1.000000,0.000000,1.000000")
  })
}

test "the last of a repeated option wins" with scenarios {
  with_built(smoke_and_actor, () => {
    run_quietly("shift smoke.deep --by 2 -o once")
    run_quietly("shift smoke.deep --by 1 --by 2 -o first -o last")
    expect bytes_of("last") == bytes_of("once") and read_file_bytes("first") is none
  })
}

test "a shift won't overwrite its input, which has to be a deep file" with scenarios {
  with_built(smoke_and_actor, () => {
    before = all_files()
    expect run_command("shift smoke.deep --by 1 -o ./smoke.deep")
      == refused("\"./smoke.deep\": the output can't be one of the inputs")
    expect run_command("shift smoke.txt --by 1 -o far")
      == refused("\"smoke.txt\": not a deep pixel file")
    expect run_command("shift x --by 1 -o far") == refused("\"x\": no such file or folder")
    expect all_files() == before
  })
}

test "the help lists shift and its offset" with scenarios {
  with_no_files(() => {
    expect run_command("--help").stdout.contains("shift FILE")
    expect run_command("shift --help").stdout.contains("--by OFFSET")
  })
}
