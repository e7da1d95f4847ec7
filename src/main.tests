// The command line, and one whole job. The other tests that run main are in end_to_end/.
import server/scenarios { read_file_bytes, run_command }
import ./end_to_end/helpers {
  build, bytes_of, printed, refused, run_quietly, smoke_and_actor, with_built, with_no_files,
}

test "a missing file, the wrong kind of file, and a wrong command line" with scenarios {
  with_built(smoke_and_actor, () => {
    expect run_command("dump x") == refused("\"x\": no such file or folder")
    expect run_command("dump smoke.txt") == refused("\"smoke.txt\": not a deep pixel file")
    expect run_command(each("", "paint", "build smoke.txt")).exit_code == 2
    expect run_command("--help").stdout.contains("usage")
  })
}

test "the help lists shift and its offset" with scenarios {
  with_no_files(() => {
    expect run_command("--help").stdout.contains("shift FILE")
    expect run_command("shift --help").stdout.contains("--by OFFSET")
  })
}

test "the last of a repeated option wins" with scenarios {
  with_built(smoke_and_actor, () => {
    run_quietly("shift smoke.deep --by 2 -o once")
    run_quietly("shift smoke.deep --by 1 --by 2 -o first -o last")
    expect bytes_of("last") == bytes_of("once") and read_file_bytes("first") is none
  })
}

test "two elements are built, explained, merged and flattened" with scenarios {
  wisps = """
    rectangle -1 0 0 0
    channels R
    -1 0 1 0.999999999 0.5
    -1 0 2 1 1
    0 0 3 1 0.5
    0 0 3 0.5 0.25
    """
  with_built([("smoke", wisps)], () => {
    build("set.deep", "rectangle 0 0 1 2\nchannels B\n0 0 3 1 0.75\n0 0 4 0.5 0.5\n1 2 -0 0 2\n")
    expect run_command("explain 0 0 set.deep smoke.deep") == printed("""
      pixel (0, 0) has 4 layers, from near to far
      layer  file        depth  opacity  B     R     showing
      1      smoke.deep  3      0.5      0     0.25  1.000000
      2      smoke.deep  3      1        0     0.5   0.500000  opaque
      3      set.deep    3      1        0.75  0     0.000000  covered by layer 2, but level with it, so a merge keeps it
      4      set.deep    4      0.5      0.5   0     0.000000  hidden by layer 2, so a merge discards it
      flattened: opacity 1.000000, B 0.000000, R 0.500000
      """)

    // This pixel is in neither file's rectangle, but is in the merged one.
    expect run_command("explain -1 2 set.deep smoke.deep")
      == printed("pixel (-1, 2) has no samples")

    run_quietly("merge set.deep smoke.deep -o shot.deep")
    expect run_command("merge shot.deep smoke.deep -o ./shot.deep")
      == refused("\"./shot.deep\": the output can't be one of the inputs")
    expect run_command("dump shot.deep") == printed("""
      begin
      rectangle -1 0 1 2
      channels B R
      # x y depth opacity B R
      -1 0 1 0.99999994 0 0.5
      -1 0 2 1 0 1
      0 0 3 0.5 0 0.25
      0 0 3 1 0 0.5
      0 0 3 1 0.75 0
      1 2 0 0 2 0
      end
      """)
    expect run_command("flatten shot.deep --skip-empty") == printed("""
      x,y,opacity,B,R
      -1,0,1.000000,0.000000,0.500000
      0,0,1.000000,0.000000,0.500000
      1,2,0.000000,2.000000,0.000000
      """)
  })
}
