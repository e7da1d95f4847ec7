# Notes

## Open questions
None.

## Rules that must always hold

### Samples
1. A pixel's samples run from near to far, in every file that's written or accepted. They go by front,
   then back, then opacity, then color. No back is nearer than its front.
2. Each row's counts match its stored samples exactly. A row where they don't is refused.
3. `build` stores every sample line just as it's written, apart from rounding, or refuses the text,
   whichever line endings it has.
4. The same files merge to the same bytes, whatever order they're given in, at once or in stages.
5. A merge discards a sample only when a fully opaque one in the same pixel has a strictly nearer
   front, and then it always does. Every other sample is kept whole, with its place, front, back,
   opacity and named colors. None is split, trimmed or blended.
6. A shift changes only depths. No sample is lost or added, not even a hidden one. Samples keep their
   order, except where rounding makes a tie that rule 1 settles the other way.

### The picture
7. Discarding hidden samples never changes the flattened picture.
8. Thickness never changes a pixel's flattened opacity, beyond rounding.
9. Each flattened color is the sum of showing × color over the layers that `explain` lists, and its
   last line agrees with `flatten`.

### The user's files
10. A command never changes its inputs. One that fails, or gets Ctrl-C, SIGTERM or SIGHUP, leaves no
    partly written file. The only exceptions to both are for unfinished copies, as README.md gives
    them under "Stopping a save".
11. No output mixes two versions of an input. If a file is rewritten in place while it's being read,
    the command stops, or `build` reads its text again. A change is seen by the file's size and time.
12. A dump that's cut short at any byte, for any cause, is either refused by `build` or still has every
    sample of its file.

### Stored bytes and older versions
13. No command writes an empty row. A file that stores one, from elsewhere or from an older version,
    is accepted, and a merge or a shift leaves that row out. This outranks the next two rules.
14. Any file that `build`, `merge` or `shift` writes comes back byte for byte from a shift by 0, or from
    building its whole dump. The marks `begin` and `end` change no byte of a deep file.
15. An image with no thick sample, however it was made, has the bytes, answers and speed that it had
    before samples could be thick. A version from before then refuses thick samples, and never
    misreads them.

## Other rules

### Text and numbers
- Numbers in text are rounded to the nearest 32-bit float, which has about seven digits. So a wall at
  1000.00001 and smoke at 1000.00002 tie, and `1000.00002:1000.00001` is a point. NaN and infinity are
  refused, and -0 is read as 0.
- An opacity that's written as less than 1 is never rounded up to 1. It becomes 0.99999994.
- A depth or a color may be negative, and a color may be above 1. A sample whose opacity is 0 is kept,
  and still adds its color, as a glow does.
- A channel's name is an ASCII letter and then letters, digits, `_`, `.` or `-`. Case matters. It
  can't be x, y, depth or opacity. A channel named A, Z, begin or end is an ordinary color. A file
  may have none.
- Text that has `begin` and no `end` is reported as cut short, whatever else is wrong with it. A dump
  that's cut before the end of `begin`, or is empty, is refused for having no rectangle.
- A sample outside its file's rectangle is refused.

### Merging and shifting
- `build` keeps hidden samples. Only `merge` discards them, and it may be given a single file.
- A sample that's in two files counts twice, so merging smoke with itself makes it denser.
- Shifting back doesn't undo any rounding.
- A shifted depth is too large only if it rounds to infinity, of either sign. The pixel that's named
  is the leftmost such one in the topmost such row, even if its sample is hidden.

### Flattening and explaining
- Points at exactly the same depth are layered in their stored order, and not averaged. So a point of
  smoke at the depth of a wall shows over it, but thick smoke that starts there doesn't. Of two opaque
  samples with one front, both are kept and the first is seen.
- For colors from -1 to 1, flattened values are right to within 0.000001, whatever the opacities and
  ranges.
- The flattened table runs from top to bottom and left to right, with six decimal places. An empty
  pixel is all zeros.
- `explain` refuses a pixel outside the rectangle that its files would merge to.
- `explain` lists identical samples from different files in the order of the files' names.

### Inputs
- An output that is one of the inputs is refused, even if a link, `< FILE` or `>> FILE` makes it so.
- If standard error is one of the inputs, as after `2>> FILE`, a command exits with 1 and says nothing.
  A wrong command line has no inputs, so its message is printed there.
- If standard input is a file that's open for writing too, or has been partly read, it's an input like
  any other. But `build` can't read it again, so it stops if the file changes.
- A deep file is read by its offsets, so it can't come from a pipe.
- A row is checked when it's read. So `explain` doesn't notice damage in other rows, and a command
  that's printing may have printed earlier rows before it stops at a damaged one.
