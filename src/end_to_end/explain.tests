// Worked cases of `explain`.
import server/scenarios { run_command }
import ./helpers {
  build, printed, refused, run_quietly, smoke_and_actor, thick_smoke_and_actor, with_built,
  with_no_files,
}

test "a pixel's layers are listed with their files, in any order of files" with scenarios {
  files = each("smoke.deep actor.deep", "actor.deep smoke.deep")
  with_built(smoke_and_actor, () => {
    expect run_command("explain 0 0 {files}") == printed("""
      pixel (0, 0) has 3 layers, from near to far
      layer  file        depth  opacity  B  G      R     showing
      1      smoke.deep  2      0.5      0  0.125  0.25  1.000000
      2      actor.deep  5      1        1  0      0.5   0.500000  opaque
      3      smoke.deep  8      0.5      0  0.25   0.25  0.000000  hidden by layer 2, so a merge discards it
      flattened: opacity 1.000000, B 0.500000, G 0.125000, R 0.500000
      """)
  })
}

test "a layer that's level with an opaque one is covered, but kept" with scenarios {
  with_no_files(() => {
    text = "rectangle -1 -2 0 0\nchannels R\n-1 -2 3 1 0.75\n-1 -2 3 1 0.5"
    build("tie", text)
    expect run_command("explain -1 -2 tie") == printed("""
      pixel (-1, -2) has 2 layers, from near to far
      layer  file  depth  opacity  R     showing
      1      tie   3      1        0.5   1.000000  opaque
      2      tie   3      1        0.75  0.000000  covered by layer 1, but level with it, so a merge keeps it
      flattened: opacity 1.000000, R 0.500000
      """)
  })
}

test "ties between two files are explained and merged alike, in both orders" with scenarios {
  files = each("red blue", "blue red")
  with_no_files(() => {
    // The first pair is identical, the second differs in opacity, and the walls differ in color.
    red = "rectangle 0 0 0 0\nchannels R\n0 0 1 0.5 0\n0 0 2 0.25 0.25\n0 0 3 1 0.5"
    blue = "rectangle 0 0 1 1\nchannels B\n0 0 1 0.5 0\n0 0 2 0.5 0\n0 0 3 1 0.25\n0 0 4 1 1"
    build("red", red)
    build("blue", blue)
    expect run_command("explain 0 0 {files}") == printed("""
      pixel (0, 0) has 7 layers, from near to far
      layer  file  depth  opacity  B     R     showing
      1      blue  1      0.5      0     0     1.000000
      2      red   1      0.5      0     0     0.500000
      3      red   2      0.25     0     0.25  0.250000
      4      blue  2      0.5      0     0     0.187500
      5      red   3      1        0     0.5   0.093750  opaque
      6      blue  3      1        0.25  0     0.000000  covered by layer 5, but level with it, so a merge keeps it
      7      blue  4      1        1     0     0.000000  hidden by layer 5, so a merge discards it
      flattened: opacity 1.000000, B 0.000000, R 0.109375
      """)

    run_quietly("merge {files} -o tied")
    expect run_command("dump tied") == printed("""
      begin
      rectangle 0 0 1 1
      channels B R
      # x y depth opacity B R
      0 0 1 0.5 0 0
      0 0 1 0.5 0 0
      0 0 2 0.25 0 0.25
      0 0 2 0.5 0 0
      0 0 3 1 0 0.5
      0 0 3 1 0.25 0
      end
      """)
  })
}

test "smoke that runs on behind a wall is explained as cut off" with scenarios {
  with_built(thick_smoke_and_actor, () => {
    expect run_command("explain 0 0 actor.deep smoke.deep") == printed("""
      pixel (0, 0) has 3 layers, from near to far
      layer  file        depth  opacity  G  R     showing
      1      smoke.deep  10:20  0.75     0  0.75  0.666667  cut off by layer 2, but a merge keeps it whole
      2      actor.deep  15     1        1  0     0.500000  opaque
      3      smoke.deep  16:18  0.5      0  0.5   0.000000  hidden by layer 2, so a merge discards it
      flattened: opacity 1.000000, G 0.500000, R 0.500000
      """)
  })
}

test "smoke that ends at a thick wall, or starts level with it" with scenarios {
  with_no_files(() => {
    text = "rectangle 0 0 0 0\nchannels\n0 0 1:5 0.5\n0 0 5:7 0.5\n0 0 5:9 1\n0 0 5:12 0.5\n0 0 6 1"
    build("tie", text)
    expect run_command("explain 0 0 tie") == printed("""
      pixel (0, 0) has 5 layers, from near to far
      layer  file  depth  opacity  showing
      1      tie   1:5    0.5      1.000000
      2      tie   5:7    0.5      0.000000  cut off by layer 3, but a merge keeps it whole
      3      tie   5:9    1        0.500000  opaque
      4      tie   5:12   0.5      0.000000  covered by layer 3, but level with it, so a merge keeps it
      5      tie   6      1        0.000000  hidden by layer 3, so a merge discards it
      flattened: opacity 1.000000
      """)
  })
}

test "a pixel that's empty, and one that's outside" with scenarios {
  with_built(smoke_and_actor, () => {
    expect run_command("explain 1 1 smoke.deep actor.deep")
      == printed("pixel (1, 1) has no samples")
    expect run_command("explain 1 1 smoke.deep")
      == refused("the pixel (1, 1) is outside the rectangle 0 0 1 0")
    expect run_command("explain 2147483648 0 smoke.deep").exit_code == 2
  })
}
