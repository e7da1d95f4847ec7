# deepmerge

Merges deep pixel files, which hold many depth samples for each pixel, so that smoke and solid
objects that were rendered separately combine in the right order.

Build it with `stet release -o out/deepmerge`, and put out/ on your PATH.

| Command | What it does |
|-|-|
| `build TEXT -o FILE` | Makes a deep file from text. `-` reads standard input. |
| `merge FILE... -o FILE` | Combines files, and discards the samples behind opaque ones. |
| `explain X Y FILE...` | Lists a pixel's layers in one file or several, and says which are hidden. |
| `flatten FILE [-o CSV] [--skip-empty]` | Exports each pixel's final opacity and color. |
| `dump FILE` | Prints a deep file as text that `build` reads. |

It exits with 1 if an input is wrong or a file can't be read or written, and with 2 for a wrong
command line.

## An example

```sh
deepmerge build - -o smoke.deep <<END
rectangle 0 0 1 0
channels R G
0 0 8 0.5 0.25 0.25
0 0 2 0.5 0.25 0.125
1 0 5 0.25 0.125 0.125
END
deepmerge build - -o actor.deep <<END
rectangle 0 0 0 1
channels R B
0 0 5 1 0.5 1
0 1 5 1 0.75 0
END
deepmerge explain 0 0 smoke.deep actor.deep
deepmerge merge smoke.deep actor.deep -o shot.deep
deepmerge flatten shot.deep
```
```text
pixel (0, 0) has 3 layers, from near to far
layer  file        depth  opacity  B  G      R     showing
1      smoke.deep  2      0.5      0  0.125  0.25  1.000000
2      actor.deep  5      1        1  0      0.5   0.500000  opaque
3      smoke.deep  8      0.5      0  0.25   0.25  0.000000  hidden by layer 2, so a merge discards it
flattened: opacity 1.000000, B 0.500000, G 0.125000, R 0.500000
x,y,opacity,B,G,R
0,0,1.000000,0.500000,0.125000,0.500000
1,0,0.250000,0.000000,0.125000,0.125000
0,1,1.000000,0.000000,0.000000,0.750000
1,1,0.000000,0.000000,0.000000,0.000000
```
`showing` is how much of a layer gets through those in front of it.

## The text

    rectangle LEFT TOP RIGHT BOTTOM    # all four edges are included
    channels NAME...
    X Y DEPTH OPACITY COLOR...         # a line for each sample, in any order

A smaller depth is nearer. Opacity runs from 0 to 1. There's a color value for each channel, already
multiplied by the opacity. Coordinates are 32-bit integers, and the other numbers are 32-bit floats.

A merged file has the smallest rectangle around its inputs, and all their channels, sorted by name.
A sample gets 0 in a channel that its file lacks. Samples at the same depth go by opacity, lowest
first, and then by color.

The binary layout is described in src/deep_file.stet and src/row_format.stet. Empty pixels and rows
take no room in it. `build` holds its whole image in memory, and the other commands one row of samples
at a time.

## What's proved, and what's tested

Proved, for every row:
- Each pixel's samples run from near to far, in any row that's built, merged or read.
- Given a row's samples, a merge keeps exactly those that no fully opaque sample in the same pixel is
  strictly nearer than. So the front of a pixel is never lost, and smoke never discards anything.
- The merged row is the same whatever order those samples arrive in.
- The counts in a row's bytes match the samples that it was made from, and the bytes after them are
  the size of just that many samples. A row is read only if the same holds.
- Fitting a sample to a new list of channels keeps its column, depth, opacity and named colors.

It's also proved that the merged rectangle covers every input's, and that the merged channels are
just those that some input has.

Only tested:
- Gathering each row's samples from the files, and sorting the channels, and so that whole files merge
  to the same bytes in any order or in stages. Merges are compared with a plain model.
- That samples read back exactly from text and from bytes, and that good files are accepted.
- Flattening and explaining, and that discarding samples doesn't change the flattened colors.
- That inputs aren't overwritten, and that a kill, a power cut or a failing disk during `build` or
  `merge` leaves the old output or the new one.

Checked at run time: each file's checksums, row offsets, rectangle and channel names.
