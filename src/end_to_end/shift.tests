// Worked cases of `shift`.
import server/scenarios { read_file_bytes, run_command, write_file }
import ./helpers {
  all_files, build, bytes_of, printed, refused, run_quietly, smoke_and_actor, with_built,
  with_no_files,
}

const misplaced = """
  rectangle -1 0 2 3
  channels R G
  0 0 10:20 0.75 0.75 0
  0 0 15 1 0 1
  0 0 16:18 0.5 0.5 0
  -1 2 0.1 0.25 0.125 0.25
  2 2 -4:-2.5 0 1 0
  1 3 16777216 1 0.5 0.5
  """

test "a positive offset moves every sample farther" with scenarios {
  with_built([("smoke", misplaced)], () => {
    run_quietly("shift smoke.deep --by 2.5 -o far.deep")
    expect run_command("dump far.deep") == printed("""
      begin
      rectangle -1 0 2 3
      channels G R
      # x y depth opacity G R
      0 0 12.5:22.5 0.75 0 0.75
      0 0 17.5 1 1 0
      0 0 18.5:20.5 0.5 0 0.5
      -1 2 2.6 0.25 0.25 0.125
      2 2 -1.5:0 0 0 1
      1 3 16777218 1 0.5 0.5
      end
      """)
  })
}

test "a negative offset moves every sample nearer, even a hidden one" with scenarios {
  option = each("--by -10", "--by=-10", "--by -.1e2")
  with_built([("smoke", misplaced)], () => {
    run_quietly("shift smoke.deep {option} -o near.deep")
    expect run_command("explain 0 0 near.deep") == printed("""
      pixel (0, 0) has 3 layers, from near to far
      layer  file       depth  opacity  G  R     showing
      1      near.deep  0:10   0.75     0  0.75  0.666667  cut off by layer 2, but a merge keeps it whole
      2      near.deep  5      1        1  0     0.500000  opaque
      3      near.deep  6:8    0.5      0  0.5   0.000000  hidden by layer 2, so a merge discards it
      flattened: opacity 1.000000, G 0.500000, R 0.500000
      """)
  })
}

test "a shift by 0 gives the same bytes" with scenarios {
  zero = each("0", "-0", "+0.0", "-1e-99")
  with_built([("smoke", misplaced)], () => {
    run_quietly("shift smoke.deep --by {zero} -o same.deep")
    expect bytes_of("same.deep") == bytes_of("smoke.deep")
  })
}

// ## Rounding

// The offset rounds to 1, which makes the sum a half. Unrounded, it would give 16777218.
test "an offset is rounded before it's added" with scenarios {
  with_built([("smoke", misplaced)], () => {
    run_quietly("shift smoke.deep --by 1.00000001 -o far.deep")
    expect run_command("dump far.deep").stdout.contains("\n1 3 16777216 1 ")
  })
}

test "depths that a shift rounds together are stored as a build would store them" with scenarios {
  start = "rectangle 0 0 1 0\nchannels\n"
  near = start + "0 0 1 1\n0 0 1.00001 0.5\n1 0 1:1.00001 0.5"
  far = start + "0 0 1001 0.5\n0 0 1001 1\n1 0 1001 0.5"
  with_no_files(() => {
    build("near", near)
    build("far", far)
    run_quietly("shift near --by 1000 -o shifted")
    expect bytes_of("shifted") == bytes_of("far")
  })
}

test "a shift says nothing when a tie makes one solid replace another" with scenarios {
  with_no_files(() => {
    text = "rectangle 0 0 0 0\nchannels G R\n0 0 1 1 1 0\n0 0 1.00001 1 0 1"
    build("near", text)
    run_quietly("shift near --by 1000 -o far")
    expect run_command("flatten far") == printed("x,y,opacity,G,R\n0,0,1.000000,0.000000,1.000000")
  })
}

// ## Refusals

test "an offset that's missing, or isn't one 32-bit number, is a wrong command line"
    with scenarios {
  words = ["", "1e39", "-1e39", "nan", "inf", "1:2", "1:1", "1,5", "0x10", "far", "1 2"]
  with_built([("smoke", misplaced)], () => {
    for option in words.map(word => "--by {word}") + ["--by=", ""] {
      ended = run_command("shift smoke.deep {option} -o bad.deep")
      expect ended.exit_code == 2 and ended.stdout == ""
      expect read_file_bytes("bad.deep") is none
    }
  })
}

test "a sum that's too large names its pixel, and leaves every file as it was" with scenarios {
  with_built(smoke_and_actor, () => {
    sky = "rectangle 0 0 3 1\nchannels B\n0 0 5 1 1\n3 0 1:3e38 0.5 0.5\n1 1 3e38 1 1\n"
    build("sky.deep", sky)
    if each(true, false) { write_file("bad.deep", "an old output") }
    before = all_files()
    expect run_command("shift sky.deep --by 1e38 -o bad.deep")
      == refused("the pixel (3, 0) would have a depth that's too large for a 32-bit float")
    expect all_files() == before
  })
}

test "a shift won't overwrite its input, which has to be a deep file" with scenarios {
  with_built(smoke_and_actor, () => {
    before = all_files()
    expect run_command("shift smoke.deep --by 1 -o ./smoke.deep")
      == refused("\"./smoke.deep\": the output can't be one of the inputs")
    expect run_command("shift smoke.txt --by 1 -o far")
      == refused("\"smoke.txt\": not a deep pixel file")
    expect run_command("shift x --by 1 -o far") == refused("\"x\": no such file or folder")
    expect all_files() == before
  })
}
