// A sample that `merge` discards, or `explain` doesn't list, is never given the merged channels.
import sim
import server/scenarios { run_command }
import ./helpers { build, with_no_files }
import ./model { Few }

const smoke_size = 200

// Returns how many more bytes the command allocates when the file smoke has its samples, in pixel
// (x, 0), than when it has none. A wall hides them, and the file crowd has this many channels.
fn cost_of_smoke(command: Str, x: Int, thickness: Int, wall_file: Str, channel_count: Size) -> Int {
  crowd_channels = List.filled_by(channel_count, i => "c{i}")
  costs = [0, smoke_size].map(size => {
    for name in ["smoke", "card", "crowd"] {
      channels: List<Text> = if name == "crowd" { crowd_channels } else { ["R"] }
      color = " 1".repeat(channels.size)
      var text = "rectangle -3 0 3 0\nchannels {channels.join(" ")}\n0 0 -2 0.5{color}\n"
      if name == wall_file { text += "{x} 0 -1:{thickness - 1} 1{color}\n" }
      if name == "smoke" {
        for depth in 0..size { text += "{x} 0 {depth}:{depth + thickness} 0.5{color}\n" }
      }

      build("{name}", text)
    }

    sim.bytes_allocated(() => { expect run_command(command).exit_code == 0 })
  })

  costs[1] - costs[0]
}

test "a sample that isn't used costs the same beside any number of channels" (
  is_on_left: Bool,
  thickness: Few,
  first_file: Few,
  wall_file: Few,
) with scenarios {
  x = if is_on_left { -1 } else { 1 }
  files = [0, 1, 2].map(i => ["smoke", "card", "crowd"][(first_file + i) % 3])
  command = "{each("merge -o shot", "explain 0 0")} {files.join(" ")}"
  with_no_files(() => {
    costs = [1, 200].map(count => cost_of_smoke(command, x, thickness, files[wall_file], count))

    // Giving the smoke those channels would take four times this much.
    expect costs[1] - costs[0] < smoke_size * 200
  })
}
