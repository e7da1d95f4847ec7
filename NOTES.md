# Notes

## Open questions
None.

## Rules that must always hold
1. A pixel's samples run from near to far, in every file that's written or accepted. They go by front,
   then back, then opacity, then color. No back is nearer than its front.
2. The same files merge to the same bytes, whatever order they're given in, at once or in stages.
3. A merge discards a sample only when a fully opaque one in the same pixel has a strictly nearer
   front, and then it always does. Every other sample is kept whole, with its place, front, back,
   opacity and named colors. None is split, trimmed or blended.
4. Each row's counts match its stored samples exactly. A row where they don't is refused.
5. Discarding hidden samples never changes the flattened picture.
6. A command never changes its inputs, and one that fails leaves no partly written file. The one
   exception to both is an unfinished copy, as README.md says under "Stopping a save".
7. No output mixes two versions of an input. If a file is rewritten in place while it's being read,
   the command stops, or `build` reads its text again. A change is seen by the file's size and time.
8. A dump that's cut short at any byte, for any cause, is either refused by `build` or still has every
   sample of its file.
9. A whole dump of any file that `build`, `merge` or `shift` writes builds it again, byte for byte. So
   no command writes an empty row. The marks change no byte of a deep file.
10. Thickness never changes a pixel's flattened opacity, beyond rounding.
11. An image with no thick sample, however it was made, has the bytes, answers and speed that it had
    before samples could be thick, apart from any empty row.
12. A version of the program from before thickness refuses thick samples, and never misreads them.
13. Each flattened color is the sum of showing × color over the layers that `explain` lists, and its
    last line agrees with `flatten`.
14. A shift changes only depths. No sample is lost or added, not even a hidden one. Samples keep their
    order, except where rounding makes a tie that rule 1 settles the other way.
15. A shift by 0 of a file that this program wrote gives the same bytes, apart from any empty row that
    an older version stored.
16. `build` stores every sample line just as it's written, apart from rounding, or refuses the text,
    whichever line endings it has.
17. Ctrl-C, SIGTERM or SIGHUP leaves no unfinished copy, within the limit that README.md gives.

## Other rules
- Points at exactly the same depth are layered in their stored order, and not averaged. So a point of
  smoke at the depth of a wall shows over it, but thick smoke that starts there doesn't. Of two opaque
  samples with one front, both are kept and the first is seen.
- For colors from -1 to 1, flattened values are right to within 0.000001, whatever the opacities and
  ranges. A pixel with 5,000 overlapping samples takes only seconds to flatten or explain.
- A layer that's listed before the first opaque one, and whose back is beyond that one's front, is
  explained as "cut off", even if it starts level with it and so doesn't show at all.
- A sample that's in two files counts twice, so merging smoke with itself makes it denser.
- A front or a back has 32 bits. That's about seven digits, so a wall at 1000.00001 and smoke at
  1000.00002 tie, and `1000.00002:1000.00001` is a point.
- A thick sample whose ends round alike after a shift becomes a point. Shifting back doesn't undo
  any rounding.
- A shifted depth is too large only if it rounds to infinity, of either sign. The pixel that's named
  is the leftmost such one in the topmost such row, even if its sample is hidden.
- A file from elsewhere that stores an empty row is accepted. A merge or a shift leaves that row out,
  even a shift by 0.
- `build` keeps hidden samples. Only `merge` discards them, and it may be given a single file.
- Text that has `begin` and no `end` is reported as cut short, whatever else is wrong with it. A dump
  that's cut before the end of `begin`, or is empty, is refused for having no rectangle.
- Numbers in text are rounded to the nearest 32-bit float, so two depths that round alike are a tie.
  NaN and infinity are refused, and -0 is read as 0.
- An opacity that's written as less than 1 is never rounded up to 1. It becomes 0.99999994.
- A depth or a color may be negative, and a color may be above 1. A sample whose opacity is 0 is kept,
  and still adds its color, as a glow does.
- A channel's name is an ASCII letter and then letters, digits, `_`, `.` or `-`. Case matters. It
  can't be x, y, depth or opacity. A channel named A, Z, begin or end is an ordinary color. A file
  may have none.
- A sample outside its file's rectangle is refused, and so is explaining a pixel outside the
  rectangle that the files would merge to.
- An output that is one of the inputs is refused, even if a link, `< FILE` or `>> FILE` makes it so.
  Any other existing output is replaced, with no `--force`, even the first file of `merge -o *.deep`.
- If standard error is one of the inputs, as after `2>> FILE`, a command exits with 1 and says nothing.
  A wrong command line has no inputs, so its message is still printed there.
- The flattened table runs from top to bottom and left to right, with six decimal places. An empty
  pixel is all zeros.
- `explain` lists identical samples from different files in the order of the files' names.
- A row is checked when it's read. So `explain` doesn't notice damage in other rows, and a command
  that's printing may have printed earlier rows before it stops at a damaged one.
- If standard input is a file that's open for writing too, or has been partly read, it's an input like
  any other. But `build` can't read it again, so it stops if the file changes.
- A deep file is read by its offsets, so it can't come from a pipe.
- Checksums can't show that a file is made of whole rows from two takes, as an interrupted copy may be.
- The last of a repeated option wins, so `--by 1 --by 2` shifts by 2.
