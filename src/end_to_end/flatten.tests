// Worked cases of `flatten`.
import server/scenarios { read_file, run_command }
import ./helpers {
  build, printed, refused, run_quietly, smoke_and_actor, with_built, with_no_files,
}

test "the table has every pixel, or just those with samples" with scenarios {
  with_built(smoke_and_actor, () => {
    run_quietly("merge smoke.deep actor.deep -o shot.deep")
    filled = """
      x,y,opacity,B,G,R
      0,0,1.000000,0.500000,0.125000,0.500000
      1,0,0.250000,0.000000,0.125000,0.125000
      0,1,1.000000,0.000000,0.000000,0.750000
      """
    expect run_command("flatten shot.deep --skip-empty") == printed(filled)
    run_quietly("flatten shot.deep -o shot.csv")
    expect read_file("shot.csv") == "{filled}\n1,1,0.000000,0.000000,0.000000,0.000000\n"
    expect run_command("flatten shot.deep -o shot.deep")
      == refused("\"shot.deep\": the output can't be one of the inputs")
  })
}

test "the table reaches the last possible pixel" with scenarios {
  with_no_files(() => {
    last = "2147483647"
    text = "rectangle 2147483646 {last} {last} {last}\nchannels\n{last} {last} 1 1"
    build("edge", text)
    expect run_command("flatten edge")
      == printed("x,y,opacity\n2147483646,{last},0.000000\n{last},{last},1.000000")
  })
}
