# Notes

## Open questions
- **Should a file that stores an empty row be refused?** `build` never writes one, but another program
  could. It's accepted, and its dump builds to the same samples without that row, so rule 9 doesn't
  hold of its bytes. Refusing it would shut out files that open today.

## Rules that must always hold
1. A pixel's samples run from near to far, in every file that's written or accepted.
2. The same files merge to the same bytes, whatever order they're given in.
3. A merge discards a sample only when a fully opaque one in the same pixel is strictly nearer, and
   then it always does. Every other sample keeps its place, depth, opacity and named colors.
4. Each row's counts match its stored samples exactly. A row where they don't is refused.
5. Discarding hidden samples never changes the flattened picture.
6. A command never changes its inputs, and one that fails leaves no partly written file.
7. No output mixes two versions of an input. If a file is rewritten in place while it's being read,
   the command stops, or `build` reads its text again. A change is seen by the file's size and time.
8. A dump that's cut short at any byte, for any cause, is either refused by `build` or still has every
   sample of its file.
9. A whole dump builds the same file again, byte for byte. The marks change no byte of a deep file.

## Other rules
- Samples at exactly the same depth are layered in their stored order, and not averaged. So smoke at
  the depth of a wall shows over it. Of two opaque samples at one depth, both are kept and the first
  is seen.
- A sample that's in two files counts twice, so merging smoke with itself makes it thicker.
- A sample has one depth, of 32 bits, and no thickness. That's about seven digits, so a wall at
  1000.00001 and smoke at 1000.00002 tie.
- `build` keeps hidden samples. Only `merge` discards them, and it may be given a single file.
- Text that has `begin` and no `end` is reported as cut short, whatever else is wrong with it. A dump
  that's cut before the end of `begin`, or is empty, is refused for having no rectangle.
- Numbers in text are rounded to the nearest 32-bit float, so two depths that round alike are a tie.
  NaN and infinity are refused, and -0 is read as 0.
- An opacity that's written as less than 1 is never rounded up to 1. It becomes 0.99999994.
- A depth or a color may be negative, and a color may be above 1. A sample whose opacity is 0 is kept,
  and still adds its color, as a glow does.
- A channel's name is an ASCII letter and then letters, digits, `_`, `.` or `-`. Case matters. It
  can't be x, y, depth or opacity. A channel named A, Z, begin or end is an ordinary color. A file
  may have none.
- A sample outside its file's rectangle is refused, and so is explaining a pixel outside the
  rectangle that the files would merge to.
- An output that is one of the inputs is refused, even if a link, `< FILE` or `>> FILE` makes it so.
  Any other existing output is replaced, with no `--force`, even the first file of `merge -o *.deep`.
- If standard error is one of the inputs, as after `2>> FILE`, a command exits with 1 and says nothing.
  A wrong command line has no inputs, so its message is still printed there.
- The flattened table runs from top to bottom and left to right, with six decimal places. An empty
  pixel is all zeros.
- `explain` lists identical samples from different files in the order of the files' names.
- A row is checked when it's read. So `explain` doesn't notice damage in other rows, and a command
  that's printing may have printed earlier rows before it stops at a damaged one.
- If standard input is a file that's open for writing too, or has been partly read, it's an input like
  any other. But `build` can't read it again, so it stops if the file changes.
- A deep file is read by its offsets, so it can't come from a pipe.
- Ctrl-C, SIGTERM or SIGHUP stops a save and removes its unfinished copy. After SIGKILL or a power cut,
  that copy stays beside the output, hidden as `.NAME.….saving~`, until the output is next saved.
