// Worked cases of `build` and `dump`.
import server/scenarios { read_file, read_file_bytes, run_command, write_file }
import ./helpers {
  all_files, build, bytes_of, expect_cut_short, expect_dump_builds_again, printed, refused,
  run_quietly, smoke, smoke_and_actor, three_rows, with_built, with_no_files,
}

test "a built file has every sample, even a hidden one" with scenarios {
  with_built(smoke_and_actor, () => {
    expect run_command("dump actor.deep") == printed("""
      begin
      rectangle 0 0 0 1
      channels B R
      # x y depth opacity B R
      0 0 5 1 1 0.5
      0 1 5 1 0 0.75
      0 1 6 0.5 0.5 0
      end
      """)
  })
}

test "a dump builds the same file again" with scenarios {
  with_built(smoke_and_actor, () => expect_dump_builds_again("smoke.deep"))
}

test "a mistake in the text leaves the old file alone" with scenarios {
  with_built(smoke_and_actor, () => {
    before = read_file_bytes("smoke.deep")
    write_file("bad.txt", smoke + "\n9 9 1 1 0 0")
    expect run_command("build bad.txt -o smoke.deep")
      == refused("line 6: the pixel (9, 9) is outside the rectangle")
    expect read_file_bytes("smoke.deep") == before
  })
}

test "a range that's backward or lacks an end is refused, with its line" with scenarios {
  start = "rectangle 0 0 0 0\nchannels R\n"
  backward = start + "0 0 -20:-10 0.5 0.5\n0 0 20:10 0.5 0.5\n"
  endless = start + "0 0 1:2 0.5 0.5\n0 0 1000.00002:1000.00001 0.5 0.5\n0 0 10: 0.5 0.5\n"
  with_no_files(() => {
    expect run_command("build - -o bad.deep", input: backward)
      == refused("line 4: \"20:10\" has a back that's nearer than its front")
    expect run_command("build - -o bad.deep", input: endless)
      == refused("line 5: \"10:\" isn't FRONT:BACK, with two numbers that fit in 32-bit floats")
    expect read_file_bytes("bad.deep") is none
  })
}

test "a build won't overwrite its text" with scenarios {
  with_built(smoke_and_actor, () => {
    expect run_command("build smoke.txt -o ./smoke.txt")
      == refused("\"./smoke.txt\": the output can't be one of the inputs")
    expect read_file("smoke.txt") == smoke
  })
}

// ## The marks

test "text with marks builds to the same bytes as text without" with scenarios {
  with_built(smoke_and_actor, () => {
    write_file(
      "a.txt",
      """
        # take 3

        begin  # marked
        rectangle 0 0 0 2
        channels R
        0 2 5 1 0.75
        0 0 5 1 0.125
        0 1 5 1 0.25
        end

        # done
        """,
    )
    run_quietly("build a.txt -o a.deep")
    build("plain.deep", three_rows)
    expect bytes_of("a.deep") == bytes_of("plain.deep")

    start = "begin\nrectangle 0 0 0 2\nchannels R\n# x y depth opacity R\n0 0 5 1 0.125\n"
    expect_cut_short(start + "0 1 5 1 0.25\n0 2 5 1 0.7")
    expect_cut_short(start + "# end\n")
    expect run_command("dump a.deep") == printed(start + "0 1 5 1 0.25\n0 2 5 1 0.75\nend")
  })
}

test "a channel may be named begin or end" with scenarios {
  with_no_files(() => {
    text = "rectangle 0 0 1 1\nchannels end begin"
    build("b.deep", text)
    expect run_command("dump b.deep")
      == printed("begin\nrectangle 0 0 1 1\nchannels begin end\n# x y depth opacity begin end\nend")
  })
}

test "a sample after `end` is refused, and so is an `end` with no `begin`" with scenarios {
  with_no_files(() => {
    text = "rectangle 0 0 0 1\nchannels R\n0 0 5 1 0.5\nend\n"
    expect run_command("build - -o c.deep", input: "begin\n{text}0 1 5 1 0.5\n")
      == refused("line 6: only comments may come after `end`")
    expect run_command("build - -o c.deep", input: text)
      == refused("line 4: this `end` has no `begin` before the rectangle")
    expect read_file_bytes("c.deep") is none
  })
}

// ## Lines and comments

test "a lone carriage return ends a comment" with scenarios {
  with_no_files(() => {
    start = "begin\nrectangle 0 0 1 0\nchannels R\n"
    text = start + "# take 3\r0 0 5 1 0.5\r1 0 5 1 0.25\nend\n"
    build("a.deep", text)
    expect run_command("dump a.deep")
      == printed(start + "# x y depth opacity R\n0 0 5 1 0.5\n1 0 5 1 0.25\nend")

    late = "begin\nrectangle 0 0 0 0\nchannels R\nend # done\r0 0 5 1 0.5\n"
    expect run_command("build - -o c.deep", input: late)
      == refused("line 5: only comments may come after `end`")
  })
}

test "a # inside a word is refused, as in a renderer's NaN" with scenarios {
  with_built(smoke_and_actor, () => {
    before = all_files()
    for word in ["1.#QNAN", "1.#INF", "-1.#IND00", "0.5#note"] {
      problem = "\"{word}\" isn't a number that fits in a 32-bit float"
      plain = "rectangle 0 0 0 0\nchannels R\n0 0 5 1 {word}\n"
      mixed = "rectangle 0 0 0 0\r\nchannels R\r\r0 0 1 0.5 0.5 #fine\r\n0 0 5 1 {word}\n"
      expect run_command("build - -o smoke.deep", input: plain) == refused("line 3: {problem}")
      expect run_command("build - -o c.deep", input: mixed) == refused("line 5: {problem}")
    }

    ended = run_command("build - -o c.deep", input: "rectangle 0 0 0 0\nchannels R#G B\n")
    expect ended.exit_code == 1 and ended.stderr.contains("line 2: \"R#G\" can't name a channel")
    expect_cut_short("begin\n{three_rows}end#done\n")
    expect all_files() == before
  })
}

test "a # starts a comment at the start of a line or after white space" with scenarios {
  with_no_files(() => {
    text = "#take#4\rbegin\t#marked\rrectangle 0 0 0 1\r\nchannels R G # B\r"
      + "0 1 2:4 0.5 0.25 0.125 #was 1.#INF\r0 0 5 1 1 0\rend #done\r"
    build("b.deep", text)
    expect run_command("dump b.deep") == printed("""
      begin
      rectangle 0 0 0 1
      channels G R
      # x y depth opacity G R
      0 0 5 1 0 1
      0 1 2:4 0.5 0.125 0.25
      end
      """)
  })
}
