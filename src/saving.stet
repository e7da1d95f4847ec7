// Saves an output all or nothing, in a way that a signal can stop.
import io
import sockets { Signals }
import tasks

// Saves the pieces that `fill` adds. A signal cancels the save, so that its unfinished copy is
// removed.
//
// A signal is only noticed as pieces are added, and that can take three of them. So `fill` has to
// add one after each row or slow pixel, even if it's empty, and slow work on the whole image
// belongs before the save.
pub fn save<E>(out: Path, fill: fn(fn([u8]) fails io.Error) fails E | io.Error) {
  (_, received) = sockets.until_signal([:int, :term, :hup], grace_period(out), () => {
    // Unlike `io.save_with`, this accepts an `out` that's a pipe or a device.
    io.save_or_print(out, add => fill(piece => {
      add(piece)
      if not tasks.yield_now() { fail io.error(out, :canceled) }
    }))
  })

  if received is some(signal) { Signals.exit_with_signal(signal) }
}

// How long a save may take to stop, before the signal ends it anyway. A file gets longer, to finish
// enormous rows and remove its unfinished copy. A pipe has no such copy, and may be stuck.
fn grace_period(out: Path) -> Duration {
  // A path that can't be looked at is reported when it's saved.
  found = io.stat(out) catch _ { none }
  if found is some(output) and output.kind != :file { 1s } else { 5s }
}

// Lines that are waiting to be added as one piece. Looking for a signal after each line would slow
// a save down, so they're passed on in batches, which take a few milliseconds to fill.
pub type Batch { pub lines: Text, sample_count: Int }

const batch_bytes = 16_384
const batch_samples = 1000

pub fn Batch.new() -> Batch { Batch { lines: "", sample_count: 0 } }

// Call this after adding each line, with the number of samples that went into that line.
pub fn Batch.pass_on_if_full(edit self, sample_count: Size, add: fn([u8]) fails io.Error) {
  @sample_count += sample_count
  if @lines.size >= batch_bytes or @sample_count >= batch_samples {
    add(@lines)
    @lines.clear()
    @sample_count = 0
  }
}
