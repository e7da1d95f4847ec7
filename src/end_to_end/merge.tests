// Worked cases of `merge`.
import codec
import server/scenarios { run_command, write_file }
import ./helpers {
  build, bytes_of, expect_dump_builds_again, printed, refused, run_quietly, smoke_and_actor,
  thick_smoke_and_actor, three_rows, with_built, with_no_files,
}

test "a character stands in the smoke" with scenarios {
  with_built(smoke_and_actor, () => {
    run_quietly("merge smoke.deep actor.deep -o shot.deep")
    expect run_command("dump shot.deep") == printed("""
      begin
      rectangle 0 0 1 1
      channels B G R
      # x y depth opacity B G R
      0 0 2 0.5 0 0.125 0.25
      0 0 5 1 1 0 0.5
      1 0 5 0.25 0 0.125 0.125
      0 1 5 1 0 0 0.75
      end
      """)
  })
}

test "rectangles at the far corners merge into a small file" with scenarios {
  with_no_files(() => {
    for name in ["2147483647", "-2147483648"] {
      text = "rectangle {name} {name} {name} {name}\nchannels\n{name} {name} 1 1"
      build("at{name}", text)
    }

    run_quietly("merge at2147483647 at-2147483648 -o far")
    expect bytes_of("far").size == 112
    expect run_command("flatten far --skip-empty").stdout.lines().size == 3
    expect run_command("dump far") == printed("""
      begin
      rectangle -2147483648 -2147483648 2147483647 2147483647
      channels
      # x y depth opacity
      -2147483648 -2147483648 1 1
      2147483647 2147483647 1 1
      end
      """)
  })
}

test "thick samples are merged whole, and mixed when they're flattened" with scenarios {
  with_built(thick_smoke_and_actor, () => {
    run_quietly("merge smoke.deep actor.deep -o shot.deep")
    expect run_command("dump shot.deep") == printed("""
      begin
      rectangle 0 0 4 0
      channels G R
      # x y depth opacity G R
      0 0 10:20 0.75 0 0.75
      0 0 15 1 1 0
      1 0 10:20 0.75 0 0.75
      1 0 15:25 0.75 0.75 0
      2 0 -2:6 0 0 1
      2 0 0 0.5 0.5 0
      3 0 5 0.5 0.5 0
      3 0 5:9 1 0 1
      3 0 5:12 0.25 0.25 0
      4 0 0:4 1e-30 0 1
      4 0 1 1 1 0
      end
      """)
    expect run_command("flatten shot.deep") == printed("""
      x,y,opacity,G,R
      0,0,1.000000,0.500000,0.500000
      1,0,0.937500,0.250000,0.687500
      2,0,0.500000,0.500000,0.625000
      3,0,1.000000,0.500000,0.500000
      4,0,1.000000,1.000000,0.250000
      """)
  })
}

test "a merge that discards every thick sample leaves no trace of them" with scenarios {
  with_no_files(() => {
    build("plain", three_rows)
    build("smoky", three_rows + "0 1 6:9 0.5 0.5")
    run_quietly("merge smoky -o merged")
    expect bytes_of("merged") == bytes_of("plain")
  })
}

test "neither a merge nor a shift keeps an empty row, even a shift by 0" with scenarios {
  command = each("merge", "shift --by 0", "shift --by 1")
  hex = "4445455050495831000000000000000000000000000000005265c18a4c"
    + "000000001cdf4421000000001d0000000000000095e26b9c2500000000000000"
  with_no_files(() => {
    write_file("foreign", codec.from_hex(hex) else panic("it's hexadecimal"))
    run_quietly("{command} foreign -o out")
    expect bytes_of("out").size == 41
    expect_dump_builds_again("out")
  })
}

test "a merge won't overwrite an input, and needs at least one" with scenarios {
  with_built(smoke_and_actor, () => {
    expect run_command("merge smoke.deep actor.deep -o actor.deep")
      == refused("\"actor.deep\": the output can't be one of the inputs")
    expect run_command("merge -o shot.deep").exit_code == 2
  })
}
