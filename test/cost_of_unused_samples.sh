#!/bin/sh
# Beside a file with 10,000 channels, a sample that isn't used has to cost no more than reading it.
set -eu
. "$(dirname "$0")/helpers"

# Builds $4, with $1 points in each pixel, from depth $2 on, whose opacity and red are $3.
build_frame() {
  awk -v n="$1" -v depth="$2" -v opacity="$3" 'BEGIN {
    print "rectangle 0 0 1919 19\nchannels R"
    for (y = 0; y < 20; y++) for (x = 0; x < 1920; x++) for (i = 0; i < n; i++)
      print x, y, depth + i, opacity, opacity
  }' | "$PROGRAM" build - -o "$4"
}

build_frame 100 0 0.001 smoke.deep
build_frame 1 -1 1 wall.deep
awk 'BEGIN {
  printf "rectangle 0 0 0 0\nchannels"
  for (c = 0; c < 10000; c++) { printf " c%d", c; color = color " 1" }
  print "\n0 0 5 1" color
}' | "$PROGRAM" build - -o crowd.deep

# This needs a fifth of a second of processor time.
(ulimit -t 2; "$PROGRAM" explain 0 0 smoke.deep crowd.deep) > explained
grep -qF 'pixel (0, 0) has 101 layers' explained

# Each of the last two merges needs about three seconds, to write 1.5 GB.
ulimit -t 20
"$PROGRAM" merge smoke.deep wall.deep -o walled.deep
in_stages=$("$PROGRAM" merge walled.deep crowd.deep -o /dev/stdout | cksum)
at_once=$("$PROGRAM" merge smoke.deep wall.deep crowd.deep -o /dev/stdout | cksum)
expect_equal 'checksum and size' "$at_once" "$in_stages"

# The pipes hide the merges' exit codes, so the size shows that they finished and kept just the wall.
# src/deep_file.stet and src/row_format.stet give the layout.
names=$(printf 'R%s' "$(seq -f ' c%g' -s '' 0 9999)" | wc -c)
header=$((16 + names + 4))             # The rectangle, the names and a checksum.
sample=$((4 + 4 + 10001 * 4))          # A depth, an opacity and each channel's value.
row=$((4 + 1920 * (8 + sample) + 4))   # A pixel count, each pixel's x, count and sample, and a checksum.
table=$((20 * 12 + 4))                 # Each row's y and offset, and a checksum.
whole=$((8 + header + 20 * row + table + 8))  # The signature comes first, and the table's offset last.
expect_equal size "${at_once#* }" $whole

expect_to_stop merge smoke.deep wall.deep crowd.deep
