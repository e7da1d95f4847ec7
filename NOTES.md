# Notes

## Open questions
SPEC.md is silent on these, so each was decided here.
- **How do samples at exactly the same depth combine?** They're layered in their stored order, which
  is the less opaque first, and then by color. So smoke at the depth of a wall shows over it. Of two
  opaque samples at one depth, both are kept and the first is seen. They aren't averaged.
- **Is a sample that's in two files one sample or two?** It's two, so merging smoke with itself makes
  it thicker.
- **Does a sample have a thickness?** No, it has one depth. Smoke is many translucent samples.

## Rules that must always hold
1. A pixel's samples run from near to far, in every file that's written or accepted.
2. The same files merge to the same bytes, whatever order they're given in.
3. A merge discards a sample only when a fully opaque one in the same pixel is strictly nearer, and
   then it always does. Every other sample keeps its place, depth, opacity and named colors.
4. Each row's counts match its stored samples exactly. A row where they don't is refused.
5. Discarding hidden samples never changes the flattened picture.
6. A command never changes its inputs, and one that fails leaves no partly written file.
