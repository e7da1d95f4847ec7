# deepmerge

deepmerge combines the parts of a film shot that were rendered separately, such as smoke, characters and
scenery, so that each one appears at its right depth.

An ordinary pixel has one color, so one picture can only go wholly in front of another. A **deep pixel**
has a list of **samples**, one for each thing along its line of sight, and each sample has a depth, an
opacity and a color. Merging deep files puts each pixel's samples in order from near to far, and
discards those behind a fully opaque one. So a character can stand inside smoke, with some of it in
front and the rest hidden. **Flattening** then works out the one color that's seen in each pixel.

The files are in a format of this program's own, and you make them from text.

## Merging your first shot

Build the program from the top of this project, which takes a few minutes, and go to an empty folder.

```sh
stet release -o out/deepmerge
export PATH="$PWD/out:$PATH"
cd "$(mktemp -d)"
```

Make a file of smoke and a file with an actor. Each line of numbers is a sample: its x and y, its depth,
its opacity, and a value for each color channel. In pixel (0, 0), there's smoke at depths 2 and 8, and
the actor stands between them at depth 5.

```sh
deepmerge build - -o smoke.deep <<END
rectangle 0 0 1 0
channels R G
0 0 8 0.5 0.25 0.25
0 0 2 0.5 0.25 0.125
1 0 5 0.25 0.125 0.125
END
deepmerge build - -o actor.deep <<END
rectangle 0 0 0 1
channels R B
0 0 5 1 0.5 1
0 1 5 1 0.75 0
END
```

Merge them, and print each pixel's final color.

```sh
deepmerge merge smoke.deep actor.deep -o shot.deep
deepmerge flatten shot.deep
```
```text
x,y,opacity,B,G,R
0,0,1.000000,0.500000,0.125000,0.500000
1,0,0.250000,0.000000,0.125000,0.125000
0,1,1.000000,0.000000,0.000000,0.750000
1,1,0.000000,0.000000,0.000000,0.000000
```

To see how a pixel got its color, list its samples as layers.

```sh
deepmerge explain 0 0 smoke.deep actor.deep
```
```text
pixel (0, 0) has 3 layers, from near to far
layer  file        depth  opacity  B  G      R     showing
1      smoke.deep  2      0.5      0  0.125  0.25  1.000000
2      actor.deep  5      1        1  0      0.5   0.500000  opaque
3      smoke.deep  8      0.5      0  0.25   0.25  0.000000  hidden by layer 2, so a merge discards it
flattened: opacity 1.000000, B 0.500000, G 0.125000, R 0.500000
```

`showing` is the share of a layer's color that reaches the picture, so each flattened color is the
sum of showing × color.

## The commands

| Command | What it does |
|-|-|
| `build TEXT -o FILE` | Makes a deep file from text. `-` reads standard input. |
| `merge FILE... -o FILE` | Combines files, and discards the samples behind opaque ones. |
| `shift FILE --by OFFSET -o FILE` | Copies a file, with every depth moved nearer or farther. |
| `explain X Y FILE...` | Lists a pixel's layers in one file or several, and says which are hidden. |
| `flatten FILE [-o CSV] [--skip-empty]` | Exports each pixel's final opacity and color. |
| `dump FILE` | Prints a deep file as text that `build` reads. |

A command exits with 1 if an input is wrong or a file can't be read or written, and with 2 for a wrong
command line. An output that already exists is replaced without warning, even the first file of
`merge -o *.deep`. The last of a repeated option wins, so `--by 1 --by 2` shifts by 2.

A merged file has the smallest rectangle around its inputs, and all their channels, sorted by name.
A sample gets 0 in a channel that its file lacks. Samples go by depth (front and then back, if they're
thick), then opacity and then color, lowest first.

Empty pixels and rows take no room in a file. `build` holds its whole image in memory, and the other
commands hold one row of samples at a time.

## The text

`build` reads text of this form, and `dump` prints it.

    begin                              # optional
    rectangle LEFT TOP RIGHT BOTTOM    # all four edges are included
    channels NAME...
    X Y DEPTH OPACITY COLOR...         # a line for each sample, in any order
    end                                # if there's a begin, and only then

The marks `begin` and `end` show that the text is whole. `dump` prints both, and `end` only once it
has printed every row. `build` refuses text that has `begin` and no `end` as cut short, and leaves its
output as it was. **A cut in text with neither mark can't be seen,** so whatever is left of it may be
built. Blank lines and comments may go anywhere, but nothing else may follow `end`.

A line, and any comment on it, ends at LF, CR LF or a lone CR, and nowhere else. Each counts once in
line numbers. A `#` starts a comment only at the start of a line or after white space. Elsewhere it's
part of its word, so `1.#QNAN`, `0.5#note` and `channels R#G` are refused, and `end#done` isn't `end`.

A smaller depth is nearer. Opacity runs from 0 to 1. There's a color value for each channel, already
multiplied by the opacity. Coordinates are 32-bit integers, and the other numbers are 32-bit floats.

## Thick samples

A DEPTH may be `FRONT:BACK`, as in `0 0 10:20 0.75 0.75`. That sample fills the range evenly, and its
opacity and colors are those of the whole range. The back can't be nearer than the front. A sample
with one depth is a point, and so is one whose ends round alike.

- **`merge`** discards a sample just when a fully opaque one's front is strictly nearer than its own.
  It keeps every other sample whole, even smoke that runs on behind a wall.
- **`flatten`** cuts a pixel at every front and back, and lays the points and the stretches between
  cuts from near to far. Points come before the stretch that starts at their depth, and a fully opaque
  thick sample acts as a point at its front. Any other has density d = -ln(1 - opacity), and gives
  light color × d / opacity, or its color if it's clear. A stretch adds up its fractions of those as
  D and L, and has opacity 1 - exp(-D) and color L × opacity / D, or L if D is 0. So half of the sample
  above has opacity 0.5 and color 0.5, and clouds in one place mix.
- **`explain`** says that a layer is "cut off" if it's listed before the first opaque one, and its back
  is beyond that one's front, even if it starts level with it and so doesn't show at all.

The time to flatten or explain a pixel grows with the square of the number of samples that overlap.
5,000 take less than a second.

Only a row that has a thick sample stores backs. So older files still open, and an image with no thick
sample has the bytes that it always had, apart from any empty row that came from elsewhere. A version
from before thickness stops when it reads a thick row, and says that its counts don't match its
samples.

## Moving a file

`shift` adds OFFSET to every front and back. So `--by 2.5` turns `10:20` into `12.5:22.5`, and
`--by -10` turns it into `0:10`. OFFSET is read as a point's depth is, and each sum is rounded to the
nearest 32-bit float, with halves going to the even one. If a sum is too large, the command exits with
1, names the first such pixel and leaves the output as it was.

Only depths change, and hidden samples are kept. But **rounding can make close depths equal.** A thin
sample may then become a point, and samples that now tie are ordered like any others: by back, then
opacity and then color. So smoke that was just behind a wall may end up level with it, and show.
One solid may even replace another. A shift neither warns nor refuses when it makes such a tie.

## Stopping a save

An output is first written beside its place, as a hidden copy named `.NAME.….saving~`. Ctrl-C, SIGTERM
or SIGHUP stops a save within two seconds, and leaves the old output and no copy. If the copy was
already complete, it may become the new output instead.

**There's a limit to this.** A save only looks for a signal between rows, or between pixels in
`flatten`, and it may finish up to three of them before it stops. So it can take longer than two seconds
in these cases:
- `flatten` meets pixels with more than about 12,000 overlapping samples. When this was measured, a row
  of such pixels ran on for up to 1.6 seconds with 12,000 in each, 2.5 with 14,000 and 2.75 with 15,000.
- A row has more than about 2 million samples or 200 MB, in the output or in the inputs together.
- The disk is slow to answer.

The copy is still removed, unless stopping takes five seconds or Ctrl-C is pressed again meanwhile. Once
it has removed the copy, `build` takes about a second for each 50 million samples to free its memory.

Other signals, a power cut or running out of memory may leave an unfinished copy. The next save to that
output removes it. But if saves to one output overlapped when they were killed, a copy may need removing
by hand. **The copies' names are reserved,** so rename one before using it as an input.

## What's proved, and what's tested

The proofs cover what's done to a row or a pixel once it's in hand. Getting the files and the offset
from the command line, reading a header, putting the rows into a file and printing are only tested.
The proofs don't rule out a panic or running out of memory, and they suppose that no input changes
while it's being read.

### What's proved

- **Order.** Each pixel's samples run from near to far, by front and then by back, in any row that's
  built, merged, shifted or read.
- **Merging.** A merge reads every row of every input. It discards a sample just when a fully opaque
  one in the same pixel has a strictly nearer front. It adds none, and the rest keep their pixel,
  front, back, opacity and named colors. So the nearest sample is never lost, and smoke never discards
  anything.
- **Headers.** The merged header has the smallest rectangle around the inputs, and just the channels
  that some input has. Any header lists each channel once, sorted by name.
- **Ties.** The order of the files makes no difference to the merged header, or to any merged row.
- **Shifting.** A shift adds the offset to every front and back. No sample is lost or added, and each
  keeps its pixel, opacity and colors. The rectangle and the channels stay the same. A row's samples
  keep their order, unless rounding makes two of its depths equal. A shift by 0 changes no bit of a
  row.
- **A shift's limit.** A row with a sum that's too large is refused, at its leftmost such pixel. Any
  other row can be shifted.
- **Counts.** A row's bytes are counts that match its samples, then those samples, and nothing more.
  They read back bit for bit, and any other bytes are refused. A row of points is stored as it was
  before samples could be thick, and a thick row can't be mistaken for one. An empty row is written as
  no bytes.
- **A file's rows,** whether written or read, run from top to bottom with none twice. Their samples
  are inside the rectangle, and have a value for each channel.
- **Flattening.** A pixel gets the same opacity and colors, bit for bit, with or without the samples
  that a merge discards. Its opacity comes only from its samples' opacities, taken in order. If no
  sample is thick, its colors are those of laying each over the ones behind it.
- **Explaining.** `explain` puts a pixel's layers in the order that a merge does. A layer is "hidden"
  just when a merge discards it, and the layer that's said to hide it is opaque and strictly nearer. A
  layer is "cut off" just when it comes before the first opaque one, and its back is beyond that one's
  front.
- **Saving.** Before a file is saved, the system has said that it isn't any of the inputs that were
  given by name. Only a save changes files, unless the shell sends what's printed into one.

### What's only tested

- **Whole files.** Tests check the header's bytes and the checksums, that each row and the table of
  offsets are written in their places, and that good files are accepted. So it's also only tested that
  whole files merge to the same bytes in any order or in stages. Merges of generated files, with
  different rectangles and channels, are compared with a plain model, which is a slow and simple
  version that shares no code with the program.
- **Shifting a whole file.** Tests check that the offset is read correctly, that the pixel that's named
  is in the topmost row that fails, and that a shift by 0 gives a whole file the same bytes. Shifts are
  compared with building from text whose depths were moved, and their rounding is compared with 64-bit
  sums.
- **Thick samples.** The colors of a pixel with thick samples, and each layer's `showing`, are compared
  with plain models to within 0.000001. For `showing`, that includes the most extreme opacities and
  ranges.
- **Text.** Tests check reading and printing text, and that `build` stores just the samples in its
  text, whatever its line endings and comments.
- **Dumps.** A whole dump builds the same file again, even one that was merged or shifted from a file
  with empty rows. A dump that's cut at any byte, or stopped by a kill, a failed read or a damaged row,
  is refused unless it still has every sample.
- **Tables and explanations.** Tests check how `flatten` splits a row into pixels, how `explain`
  gathers a pixel's layers, and all that those two print. Both are compared with the model, on every
  pixel.
- **Failures.** A kill, a power cut, a failing or full disk, or a damaged row during `build`, `merge`,
  `shift` or `flatten -o` leaves the old output or the new one.
- **Signals.** Ctrl-C, SIGTERM or SIGHUP stops a save within two seconds and leaves no unfinished copy,
  within the limit above.
- **Links and redirections.** An input isn't changed by way of a link, `< FILE`, `<> FILE`, `>> FILE`
  or `2>> FILE`.
- **Rewritten inputs.** No output mixes two versions of an input that's rewritten while it's being
  read, whether it's given by name or as standard input. A rewrite that keeps both its size and its
  time can't be seen.
- **Speed.** Files with thousands of channels, or with 5,000 overlapping samples in a pixel, take only
  seconds. A sample that `merge` discards, or that `explain` doesn't list, costs no more when another
  file has thousands of channels.

### What's checked as the program runs

As it reads a deep file, the program checks its checksums, row offsets, rectangle, channel names, counts,
numbers, backs and order of samples. It also checks that the file's size and time haven't changed since
it was opened. Checksums can't show that a file is made of whole rows from two takes, as an interrupted
copy may be.

## Finding your way in the code

src/main.stet reads the command line, and src/commands.stet has a short function for each command, which
leads to the rest. The binary layout is described in src/deep_file.stet and src/row_format.stet.
NOTES.md has the rules that any change has to keep.

Each module's tests are beside it. Those in src/end_to_end/ run whole commands on a simulated machine,
and the scripts in test/ run the built program. To check a change, run `stet prove --thorough` and then
`stet test --thorough --scripts`. The largest cases for signals are in slow/signals.sh, which is run by
hand.
