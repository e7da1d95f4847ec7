# Reviews

## 2027-01-08, of abed3c3

Two bugs, both small. Neither loses a sample or gives a wrong color.

### Bugs

**1. A signal doesn't stop `flatten -o` on dense smoke for 5 seconds, and its unfinished copy stays.**

```sh
awk 'BEGIN { print "rectangle 0 0 63 63\nchannels R"
  for (y = 0; y < 64; y++) for (x = 0; x < 64; x++) for (i = 0; i < 1000; i++)
    print x, y, i ":" i + 1000, 0.001, 0.001 }' | deepmerge build - -o fog.deep
timeout 1 deepmerge flatten fog.deep -o fog.csv    # or with -s INT, or -s HUP
ls -A
```
- Right: it stops, and leaves only fog.deep. NOTES.md says that "Ctrl-C, SIGTERM or SIGHUP stops a save
  and removes its unfinished copy", and so do its rule 6 and README.md. A pixel here has 1,000
  overlapping samples, and they allow for 5,000.
- Seen, with each of the three signals: it runs on for 5.3 s, prints "stopped: the grace period after a
  signal ran out" and "waits: cores not shown, because they're blocked: 1", and leaves
  `.fog.csv.….saving~`, which was empty. A second Ctrl-C ends it at once, and leaves the copy too. So
  does one signal on a row of 200 pixels with 5,000 samples each. An old output is unharmed. Left
  alone, the command above takes 14 s, so a faster machine may need more samples to show this.

**2. `merge` can write a file whose dump doesn't build the same bytes.** The last session noticed this
too. The input is a file from elsewhere that stores an empty row, which NOTES.md accepts.

```sh
python3 -c "open('empty.deep', 'wb').write(bytes.fromhex(
  '4445455050495831000000000000000000000000000000005265c18a4c'
  '000000001cdf4421000000001d0000000000000095e26b9c2500000000000000'))"
deepmerge merge empty.deep -o m.deep
deepmerge dump m.deep | deepmerge build - -o n.deep
cmp m.deep n.deep
```
- Right: they're the same. This program wrote m.deep, and rule 9 says that a whole dump of such a file
  builds it again, byte for byte. NOTES.md does say that a merge keeps the row, but rule 9 has no
  exception for that.
- Seen: m.deep has 61 bytes, and n.deep has 41. `shift --by 1` also writes 61.

### For the owner to decide

I tried each of these gaps, and each could hurt a user.

- **Should a shift warn or refuse when it changes which sample is in front?** Take an opaque green at
  depth 1, and an opaque red hidden at 1.00001. After `--by 1000` the pixel goes from all green to all
  red, with exit 0 and no message. Shifting back can't undo it. The ticket says that samples keep
  their order. NOTES.md asks about this for smoke, but one solid can wholly replace another too.
- **Should a wrong command line stay out of its files?** `shift a.deep --by x -o b.deep 2>> a.deep`
  adds its message to a.deep, which every command then refuses as damaged.
- **Is a file's size and time enough to show a rewrite?** I rewrote a shift's input in place with a take
  of the same size, and gave it its old time. The output mixed the two takes, with exit 0.
- **Should an input be spared if it has the name of an unfinished copy?** A whole deep file at
  `.o.….saving~`, the name that a killed save had left, was deleted by `merge THAT -o o`. Rule 6 says
  that inputs never change, but only someone who's rescuing such a copy would meet this.
- **Is the time for very deep pixels acceptable?** One pixel with 50,000 overlapping samples takes 10 s
  to flatten, and 20 s to explain.

These are as you settled them, and can still hurt:
- `merge -o take*.deep` replaces the first take without warning. `flatten -o take*.deep`, on two takes,
  replaces the first with a table.
- Text with no marks that's cut inside its last number is built: a red of 0.75 became 0.
- Smoke at 1000.00002 ties with a wall at 1000.00001, and shows over it.

### What I tried, and found right

- 1,600 random sets of up to four files, against a separate model, with many ties, thick samples,
  extreme numbers and the corners of the coordinates. `build`, `shift` and `merge` (shuffled, and in
  stages) matched byte for byte, as did dumps that were built again. Each overflow named the right
  pixel. `flatten` and `explain` matched 220-digit arithmetic to within 0.000001.
- A file cut at every byte, and 3,000 forged ones with good checksums. Nothing panicked, and `dump`,
  `shift`, `merge` and `flatten` agreed on which to refuse.
- Odd spellings of offsets and opacities, odd file names, and a dump given twice.
- An output that's the input by way of a link or a redirection, pipes into the program itself, a full
  disk, a limit on file size, closed streams, and two saves to one output at once.
- An input that's rewritten, cut, renamed over or removed during a shift. Signals during `merge`,
  `shift` and `flatten` of an ordinary frame, and signals that were set to be ignored, as by `nohup`.
- A full frame of 6 million samples, 500,000 samples in one pixel, and a merge of 3,000 files. No
  command that read them took over 2 s, and a shift was no slower or larger than a merge.
