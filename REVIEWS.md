# Reviews

## 2027-01-08, of abed3c3

Two bugs, both small. Neither loses a sample or gives a wrong color.

### Bugs

**1. A signal doesn't stop `flatten -o` on dense smoke for 5 seconds, and its unfinished copy stays.**

```sh
awk 'BEGIN { print "rectangle 0 0 63 63\nchannels R"
  for (y = 0; y < 64; y++) for (x = 0; x < 64; x++) for (i = 0; i < 1000; i++)
    print x, y, i ":" i + 1000, 0.001, 0.001 }' | deepmerge build - -o fog.deep
timeout 1 deepmerge flatten fog.deep -o fog.csv    # or with -s INT, or -s HUP
ls -A
```
- Right: it stops, and leaves only fog.deep. NOTES.md says that "Ctrl-C, SIGTERM or SIGHUP stops a save
  and removes its unfinished copy", and so do its rule 6 and README.md. A pixel here has 1,000
  overlapping samples, and they allow for 5,000.
- Seen, with each of the three signals: it runs on for 5.3 s, prints "stopped: the grace period after a
  signal ran out" and "waits: cores not shown, because they're blocked: 1", and leaves
  `.fog.csv.….saving~`, which was empty. A second Ctrl-C ends it at once, and leaves the copy too. So
  does one signal on a row of 200 pixels with 5,000 samples each. An old output is unharmed. Left
  alone, the command above takes 14 s, so a faster machine may need more samples to show this.

**2. `merge` can write a file whose dump doesn't build the same bytes.** The last session noticed this
too. The input is a file from elsewhere that stores an empty row, which NOTES.md accepts.

```sh
python3 -c "open('empty.deep', 'wb').write(bytes.fromhex(
  '4445455050495831000000000000000000000000000000005265c18a4c'
  '000000001cdf4421000000001d0000000000000095e26b9c2500000000000000'))"
deepmerge merge empty.deep -o m.deep
deepmerge dump m.deep | deepmerge build - -o n.deep
cmp m.deep n.deep
```
- Right: they're the same. This program wrote m.deep, and rule 9 says that a whole dump of such a file
  builds it again, byte for byte. NOTES.md does say that a merge keeps the row, but rule 9 has no
  exception for that.
- Seen: m.deep has 61 bytes, and n.deep has 41. `shift --by 1` also writes 61.

### For the owner to decide

I tried each of these gaps, and each could hurt a user.

- **Should a shift warn or refuse when it changes which sample is in front?** Take an opaque green at
  depth 1, and an opaque red hidden at 1.00001. After `--by 1000` the pixel goes from all green to all
  red, with exit 0 and no message. Shifting back can't undo it. The ticket says that samples keep
  their order. NOTES.md asks about this for smoke, but one solid can wholly replace another too.
- **Should a wrong command line stay out of its files?** `shift a.deep --by x -o b.deep 2>> a.deep`
  adds its message to a.deep, which every command then refuses as damaged.
- **Is a file's size and time enough to show a rewrite?** I rewrote a shift's input in place with a take
  of the same size, and gave it its old time. The output mixed the two takes, with exit 0.
- **Should an input be spared if it has the name of an unfinished copy?** A whole deep file at
  `.o.….saving~`, the name that a killed save had left, was deleted by `merge THAT -o o`. Rule 6 says
  that inputs never change, but only someone who's rescuing such a copy would meet this.
- **Is the time for very deep pixels acceptable?** One pixel with 50,000 overlapping samples takes 10 s
  to flatten, and 20 s to explain.

These are as you settled them, and can still hurt:
- `merge -o take*.deep` replaces the first take without warning. `flatten -o take*.deep`, on two takes,
  replaces the first with a table.
- Text with no marks that's cut inside its last number is built: a red of 0.75 became 0.
- Smoke at 1000.00002 ties with a wall at 1000.00001, and shows over it.

### What I tried, and found right

- 1,600 random sets of up to four files, against a separate model, with many ties, thick samples,
  extreme numbers and the corners of the coordinates. `build`, `shift` and `merge` (shuffled, and in
  stages) matched byte for byte, as did dumps that were built again. Each overflow named the right
  pixel. `flatten` and `explain` matched 220-digit arithmetic to within 0.000001.
- A file cut at every byte, and 3,000 forged ones with good checksums. Nothing panicked, and `dump`,
  `shift`, `merge` and `flatten` agreed on which to refuse.
- Odd spellings of offsets and opacities, odd file names, and a dump given twice.
- An output that's the input by way of a link or a redirection, pipes into the program itself, a full
  disk, a limit on file size, closed streams, and two saves to one output at once.
- An input that's rewritten, cut, renamed over or removed during a shift. Signals during `merge`,
  `shift` and `flatten` of an ordinary frame, and signals that were set to be ignored, as by `nohup`.
- A full frame of 6 million samples, 500,000 samples in one pixel, and a merge of 3,000 files. No
  command that read them took over 2 s, and a shift was no slower or larger than a merge.

## 2027-01-08, again, of d1ad672

The code is as it was for the review above, so this one looked elsewhere. Two more bugs. Neither loses
a sample or gives a wrong color.

### Bugs

**3. Beside a file with thousands of channels, `explain` and `merge` spend gigabytes on samples that
they don't use, and can run out of memory.** The crowd here has as many channels as the one in
test/channels.sh, and a single sample. The smoke is 20 rows of a frame, with 100 points in each pixel.

```sh
frame() { awk -v n=$1 -v depth=$2 -v a=$3 'BEGIN { print "rectangle 0 0 1919 19\nchannels R"
  for (y = 0; y < 20; y++) for (x = 0; x < 1920; x++) for (i = 0; i < n; i++)
    print x, y, depth + i, a, a }'; }
frame 100 0 0.001 | deepmerge build - -o smoke.deep    # 46 MB
frame 1 -1 1 | deepmerge build - -o wall.deep          # It hides all the other samples.
awk 'BEGIN { printf "rectangle 0 0 0 0\nchannels"
  for (c = 0; c < 10000; c++) { printf " c%d", c; color = color " 1" }
  print "\n0 0 5 1" color }' | deepmerge build - -o crowd.deep    # 99 KB

deepmerge explain 0 0 smoke.deep crowd.deep > layers             # Each of these needs 8 GB.
deepmerge merge smoke.deep wall.deep crowd.deep -o once.deep
```
- Right: each needs about as much time and memory as what it reads and writes. test/channels.sh gives
  that as the rule for time, and README.md says that files with thousands of channels take only
  seconds. With the smoke cut down to that pixel's column, `explain` prints the same bytes in 0.1 s and
  59 MB. Merging the smoke and the wall first, and then the crowd, writes the same bytes in 3 s and
  220 MB.
- Seen: `explain` takes 12 s and 7.5 GB to list 101 layers. `merge` takes 46 s and 7.7 GB for the 20
  rows. Under `ulimit -v 4000000`, both die with "stopped: Memory", a stack trace and exit 102. The
  merge then leaves its `.NAME.….saving~`, against rule 6.
- Bug 1 isn't only `flatten`'s. Under `timeout 1`, this merge runs for 5 s more, and leaves its copy.

**4. If two saves to one output are killed, one unfinished copy stays for good.**

```sh
printf 'rectangle 0 0 99999 99999\nchannels\n' | deepmerge build - -o vast.deep
for n in 1 2; do timeout -s KILL 1 deepmerge flatten vast.deep -o t.csv & done; wait
deepmerge flatten vast.deep --skip-empty -o t.csv
ls -Al
```
- Right: just t.csv and vast.deep. NOTES.md says that after SIGKILL the copy stays "until the output
  is next saved". A render farm that starts a job twice, and then kills it, would meet this.
- Seen: `.t.csv.…-2.saving~`, of 530 MB, is still there, and is after four more saves. Three killed
  shifts left two such files. `stet doc io.save` allows for this, but NOTES.md doesn't.

### For the owner to decide

- **Should a file that's half of one take and half of another be refused?** Build two takes of three
  rows, with one sample in each row and the same middle row. Copy the first 70 bytes of one over the
  other, as an interrupted `dd conv=notrunc` would. `flatten` prints the new top row and the old bottom
  one, with exit 0. Rule 7 only sees a change during the read. A file in which two rows of one size
  have changed places is accepted too.
- **Should a `#` inside a word start a comment?** Older Windows programs print infinity and NaN as
  `1.#INF`, `1.#QNAN` and `-1.#IND00`. As a line's last color, those are built as 1, 1 and -1, though
  NOTES.md says that NaN and infinity are refused. `channels R#G B` is read as just R.
- **Should a lone carriage return end a comment?** In text with mixed line endings, the samples that
  follow a comment and a lone CR are dropped up to the next LF, with exit 0, even between the marks.
- **Should other signals remove the unfinished copy?** SIGQUIT, SIGUSR1 and SIGXCPU each leave it.
  NOTES.md names only SIGKILL and a power cut as doing so.
- **Should an option that's given twice be refused?** `--by 1 --by 2` shifts by 2, and `-o a -o b`
  writes only b, with no message.

### What I tried, and found right

- Rules 11 and 12, against a build of 058e937, from before thickness. On 4 million points, `build`,
  `merge`, `flatten`, `dump` and `explain` gave the same bytes, and the first four took about the same
  time. The old program refused a thick row in each command that reads one.
- A deep file of 4.9 GB through `shift`, `merge`, `flatten` and `explain`, in under 30 MB of memory,
  and 4.4 GB of text through a pipe. Also 2 million rows, 300,000 channels, and 5,000 inputs under a
  soft limit of 1,024 open files. A merge's time does grow as its files × its rows, but it was slow
  only with 5,000 files and 2 million rows together, which I stopped after 100 s.
- 100,000 numbers of hundreds of digits, each on or beside the midpoint of two floats, against exact
  fractions. Each was rounded, dumped and flattened rightly.
- Text with byte order marks, UTF-16, invalid UTF-8, NULs, no-break spaces and terminal escapes, and one
  dump inside another. Deep files that were joined, padded, or zeroed from any byte on.
- Outputs that reach the input by `..`, a linked folder, a dangling link or a descriptor. Names of 255
  bytes, 40 saves at once in one folder, and an output's folder renamed or removed during a save.
