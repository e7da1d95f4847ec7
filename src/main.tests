// These tests run the real main on a simulated machine.
import codec
import server/scenarios { read_file, read_file_bytes, run_command, write_file }
import ./end_to_end/helpers {
  build, bytes_of, expect_dump_builds_again, printed, refused, run_quietly, smoke_and_actor,
  three_rows, with_built, with_no_files,
}

test "two elements are built, explained, merged and flattened" with scenarios {
  wisps = """
    rectangle -1 0 0 0
    channels R
    -1 0 1 0.999999999 0.5
    -1 0 2 1 1
    0 0 3 1 0.5
    0 0 3 0.5 0.25
    """
  with_built([("smoke", wisps)], () => {
    build("set.deep", "rectangle 0 0 1 2\nchannels B\n0 0 3 1 0.75\n0 0 4 0.5 0.5\n1 2 -0 0 2\n")
    expect run_command("explain 0 0 set.deep smoke.deep") == printed("""
      pixel (0, 0) has 4 layers, from near to far
      layer  file        depth  opacity  B     R     showing
      1      smoke.deep  3      0.5      0     0.25  1.000000
      2      smoke.deep  3      1        0     0.5   0.500000  opaque
      3      set.deep    3      1        0.75  0     0.000000  covered by layer 2, but level with it, so a merge keeps it
      4      set.deep    4      0.5      0.5   0     0.000000  hidden by layer 2, so a merge discards it
      flattened: opacity 1.000000, B 0.000000, R 0.500000
      """)

    // This pixel is in neither file's rectangle, but is in the merged one.
    expect run_command("explain -1 2 set.deep smoke.deep")
      == printed("pixel (-1, 2) has no samples")

    run_quietly("merge set.deep smoke.deep -o shot.deep")
    expect run_command("merge shot.deep smoke.deep -o ./shot.deep")
      == refused("\"./shot.deep\": the output can't be one of the inputs")
    expect run_command("dump shot.deep") == printed("""
      begin
      rectangle -1 0 1 2
      channels B R
      # x y depth opacity B R
      -1 0 1 0.99999994 0 0.5
      -1 0 2 1 0 1
      0 0 3 0.5 0 0.25
      0 0 3 1 0 0.5
      0 0 3 1 0.75 0
      1 2 0 0 2 0
      end
      """)
    expect run_command("flatten shot.deep --skip-empty") == printed("""
      x,y,opacity,B,R
      -1,0,1.000000,0.000000,0.500000
      0,0,1.000000,0.000000,0.500000
      1,2,0.000000,2.000000,0.000000
      """)
  })
}

// ## build and dump

test "a missing file, the wrong kind of file, and a wrong command line" with scenarios {
  with_built(smoke_and_actor, () => {
    expect run_command("dump x") == refused("\"x\": no such file or folder")
    expect run_command("dump smoke.txt") == refused("\"smoke.txt\": not a deep pixel file")
    expect run_command(each("", "paint", "build smoke.txt")).exit_code == 2
    expect run_command("--help").stdout.contains("usage")
  })
}

// ## merge

test "a character stands in the smoke" with scenarios {
  with_built(smoke_and_actor, () => {
    run_quietly("merge smoke.deep actor.deep -o shot.deep")
    expect run_command("dump shot.deep") == printed("""
      begin
      rectangle 0 0 1 1
      channels B G R
      # x y depth opacity B G R
      0 0 2 0.5 0 0.125 0.25
      0 0 5 1 1 0 0.5
      1 0 5 0.25 0 0.125 0.125
      0 1 5 1 0 0 0.75
      end
      """)
  })
}

test "rectangles at the far corners merge into a small file" with scenarios {
  with_no_files(() => {
    for name in ["2147483647", "-2147483648"] {
      text = "rectangle {name} {name} {name} {name}\nchannels\n{name} {name} 1 1"
      build("at{name}", text)
    }

    run_quietly("merge at2147483647 at-2147483648 -o far")
    expect bytes_of("far").size == 112
    expect run_command("flatten far --skip-empty").stdout.lines().size == 3
    expect run_command("dump far") == printed("""
      begin
      rectangle -2147483648 -2147483648 2147483647 2147483647
      channels
      # x y depth opacity
      -2147483648 -2147483648 1 1
      2147483647 2147483647 1 1
      end
      """)
  })
}

test "a merge won't overwrite an input, and needs at least one" with scenarios {
  with_built(smoke_and_actor, () => {
    expect run_command("merge smoke.deep actor.deep -o actor.deep")
      == refused("\"actor.deep\": the output can't be one of the inputs")
    expect run_command("merge -o shot.deep").exit_code == 2
  })
}

// ## explain

test "a pixel's layers are listed with their files, in any order of files" with scenarios {
  files = each("smoke.deep actor.deep", "actor.deep smoke.deep")
  with_built(smoke_and_actor, () => {
    expect run_command("explain 0 0 {files}") == printed("""
      pixel (0, 0) has 3 layers, from near to far
      layer  file        depth  opacity  B  G      R     showing
      1      smoke.deep  2      0.5      0  0.125  0.25  1.000000
      2      actor.deep  5      1        1  0      0.5   0.500000  opaque
      3      smoke.deep  8      0.5      0  0.25   0.25  0.000000  hidden by layer 2, so a merge discards it
      flattened: opacity 1.000000, B 0.500000, G 0.125000, R 0.500000
      """)
  })
}

test "a layer that's level with an opaque one is covered, but kept" with scenarios {
  with_no_files(() => {
    text = "rectangle -1 -2 0 0\nchannels R\n-1 -2 3 1 0.75\n-1 -2 3 1 0.5"
    build("tie", text)
    expect run_command("explain -1 -2 tie") == printed("""
      pixel (-1, -2) has 2 layers, from near to far
      layer  file  depth  opacity  R     showing
      1      tie   3      1        0.5   1.000000  opaque
      2      tie   3      1        0.75  0.000000  covered by layer 1, but level with it, so a merge keeps it
      flattened: opacity 1.000000, R 0.500000
      """)
  })
}

test "ties between two files are explained and merged alike, in both orders" with scenarios {
  files = each("red blue", "blue red")
  with_no_files(() => {
    // The first pair is identical, the second differs in opacity, and the walls differ in color.
    red = "rectangle 0 0 0 0\nchannels R\n0 0 1 0.5 0\n0 0 2 0.25 0.25\n0 0 3 1 0.5"
    blue = "rectangle 0 0 1 1\nchannels B\n0 0 1 0.5 0\n0 0 2 0.5 0\n0 0 3 1 0.25\n0 0 4 1 1"
    build("red", red)
    build("blue", blue)
    expect run_command("explain 0 0 {files}") == printed("""
      pixel (0, 0) has 7 layers, from near to far
      layer  file  depth  opacity  B     R     showing
      1      blue  1      0.5      0     0     1.000000
      2      red   1      0.5      0     0     0.500000
      3      red   2      0.25     0     0.25  0.250000
      4      blue  2      0.5      0     0     0.187500
      5      red   3      1        0     0.5   0.093750  opaque
      6      blue  3      1        0.25  0     0.000000  covered by layer 5, but level with it, so a merge keeps it
      7      blue  4      1        1     0     0.000000  hidden by layer 5, so a merge discards it
      flattened: opacity 1.000000, B 0.000000, R 0.109375
      """)

    run_quietly("merge {files} -o tied")
    expect run_command("dump tied") == printed("""
      begin
      rectangle 0 0 1 1
      channels B R
      # x y depth opacity B R
      0 0 1 0.5 0 0
      0 0 1 0.5 0 0
      0 0 2 0.25 0 0.25
      0 0 2 0.5 0 0
      0 0 3 1 0 0.5
      0 0 3 1 0.25 0
      end
      """)
  })
}

test "a pixel that's empty, and one that's outside" with scenarios {
  with_built(smoke_and_actor, () => {
    expect run_command("explain 1 1 smoke.deep actor.deep")
      == printed("pixel (1, 1) has no samples")
    expect run_command("explain 1 1 smoke.deep")
      == refused("the pixel (1, 1) is outside the rectangle 0 0 1 0")
    expect run_command("explain 2147483648 0 smoke.deep").exit_code == 2
  })
}

// ## flatten

test "the table has every pixel, or just those with samples" with scenarios {
  with_built(smoke_and_actor, () => {
    run_quietly("merge smoke.deep actor.deep -o shot.deep")
    filled = """
      x,y,opacity,B,G,R
      0,0,1.000000,0.500000,0.125000,0.500000
      1,0,0.250000,0.000000,0.125000,0.125000
      0,1,1.000000,0.000000,0.000000,0.750000
      """
    expect run_command("flatten shot.deep --skip-empty") == printed(filled)
    run_quietly("flatten shot.deep -o shot.csv")
    expect read_file("shot.csv") == "{filled}\n1,1,0.000000,0.000000,0.000000,0.000000\n"
    expect run_command("flatten shot.deep -o shot.deep")
      == refused("\"shot.deep\": the output can't be one of the inputs")
  })
}

test "the table reaches the last possible pixel" with scenarios {
  with_no_files(() => {
    last = "2147483647"
    text = "rectangle 2147483646 {last} {last} {last}\nchannels\n{last} {last} 1 1"
    build("edge", text)
    expect run_command("flatten edge")
      == printed("x,y,opacity\n2147483646,{last},0.000000\n{last},{last},1.000000")
  })
}

// ## Thick samples

const thick_smoke = """
  rectangle 0 0 4 0
  channels R
  0 0 16:18 0.5 0.5
  0 0 10:20 0.75 0.75
  1 0 10:20 0.75 0.75
  2 0 -2:6 0 1
  3 0 5:9 1 1
  4 0 0:4 1e-30 1
  """

const thick_actor = """
  rectangle 0 0 4 0
  channels G
  0 0 15 1 1
  1 0 15:25 0.75 0.75
  2 0 0 0.5 0.5
  3 0 7 0.5 0.5
  3 0 5:12 0.25 0.25
  3 0 5:5 0.5 0.5
  4 0 1 1 1
  """

test "thick samples are merged whole, and mixed when they're flattened" with scenarios {
  with_built([("smoke", thick_smoke), ("actor", thick_actor)], () => {
    run_quietly("merge smoke.deep actor.deep -o shot.deep")
    expect run_command("dump shot.deep") == printed("""
      begin
      rectangle 0 0 4 0
      channels G R
      # x y depth opacity G R
      0 0 10:20 0.75 0 0.75
      0 0 15 1 1 0
      1 0 10:20 0.75 0 0.75
      1 0 15:25 0.75 0.75 0
      2 0 -2:6 0 0 1
      2 0 0 0.5 0.5 0
      3 0 5 0.5 0.5 0
      3 0 5:9 1 0 1
      3 0 5:12 0.25 0.25 0
      4 0 0:4 1e-30 0 1
      4 0 1 1 1 0
      end
      """)
    expect run_command("flatten shot.deep") == printed("""
      x,y,opacity,G,R
      0,0,1.000000,0.500000,0.500000
      1,0,0.937500,0.250000,0.687500
      2,0,0.500000,0.500000,0.625000
      3,0,1.000000,0.500000,0.500000
      4,0,1.000000,1.000000,0.250000
      """)
  })
}

test "smoke that runs on behind a wall is explained as cut off" with scenarios {
  with_built([("smoke", thick_smoke), ("actor", thick_actor)], () => {
    expect run_command("explain 0 0 actor.deep smoke.deep") == printed("""
      pixel (0, 0) has 3 layers, from near to far
      layer  file        depth  opacity  G  R     showing
      1      smoke.deep  10:20  0.75     0  0.75  0.666667  cut off by layer 2, but a merge keeps it whole
      2      actor.deep  15     1        1  0     0.500000  opaque
      3      smoke.deep  16:18  0.5      0  0.5   0.000000  hidden by layer 2, so a merge discards it
      flattened: opacity 1.000000, G 0.500000, R 0.500000
      """)
  })
}

test "smoke that ends at a thick wall, or starts level with it" with scenarios {
  with_no_files(() => {
    text = "rectangle 0 0 0 0\nchannels\n0 0 1:5 0.5\n0 0 5:7 0.5\n0 0 5:9 1\n0 0 5:12 0.5\n0 0 6 1"
    build("tie", text)
    expect run_command("explain 0 0 tie") == printed("""
      pixel (0, 0) has 5 layers, from near to far
      layer  file  depth  opacity  showing
      1      tie   1:5    0.5      1.000000
      2      tie   5:7    0.5      0.000000  cut off by layer 3, but a merge keeps it whole
      3      tie   5:9    1        0.500000  opaque
      4      tie   5:12   0.5      0.000000  covered by layer 3, but level with it, so a merge keeps it
      5      tie   6      1        0.000000  hidden by layer 3, so a merge discards it
      flattened: opacity 1.000000
      """)
  })
}

test "a merge that discards every thick sample leaves no trace of them" with scenarios {
  with_no_files(() => {
    build("plain", three_rows)
    build("smoky", three_rows + "0 1 6:9 0.5 0.5")
    run_quietly("merge smoky -o merged")
    expect bytes_of("merged") == bytes_of("plain")
  })
}

// ## shift

test "neither a merge nor a shift keeps an empty row, even a shift by 0" with scenarios {
  command = each("merge", "shift --by 0", "shift --by 1")
  hex = "4445455050495831000000000000000000000000000000005265c18a4c"
    + "000000001cdf4421000000001d0000000000000095e26b9c2500000000000000"
  with_no_files(() => {
    write_file("foreign", codec.from_hex(hex) else panic("it's hexadecimal"))
    run_quietly("{command} foreign -o out")
    expect bytes_of("out").size == 41
    expect_dump_builds_again("out")
  })
}

test "the last of a repeated option wins" with scenarios {
  with_built(smoke_and_actor, () => {
    run_quietly("shift smoke.deep --by 2 -o once")
    run_quietly("shift smoke.deep --by 1 --by 2 -o first -o last")
    expect bytes_of("last") == bytes_of("once") and read_file_bytes("first") is none
  })
}

test "the help lists shift and its offset" with scenarios {
  with_no_files(() => {
    expect run_command("--help").stdout.contains("shift FILE")
    expect run_command("shift --help").stdout.contains("--by OFFSET")
  })
}
