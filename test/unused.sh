#!/bin/sh
# Beside a file with 10,000 channels, a sample that isn't used has to cost no more than reading it.
set -eu
. "$(dirname "$0")/stopping"

# Builds $4, with $1 points in each pixel, from depth $2 on, whose opacity and red are $3.
build_frame() {
  awk -v n="$1" -v depth="$2" -v opacity="$3" 'BEGIN {
    print "rectangle 0 0 1919 19\nchannels R"
    for (y = 0; y < 20; y++) for (x = 0; x < 1920; x++) for (i = 0; i < n; i++)
      print x, y, depth + i, opacity, opacity
  }' | "$PROGRAM" build - -o "$4"
}

build_frame 100 0 0.001 smoke.deep
build_frame 1 -1 1 wall.deep
awk 'BEGIN {
  printf "rectangle 0 0 0 0\nchannels"
  for (c = 0; c < 10000; c++) { printf " c%d", c; color = color " 1" }
  print "\n0 0 5 1" color
}' | "$PROGRAM" build - -o crowd.deep

# This needs a fifth of a second of processor time.
(ulimit -t 2; "$PROGRAM" explain 0 0 smoke.deep crowd.deep) > explained
grep -qF 'pixel (0, 0) has 101 layers' explained

# Each of the last two merges needs about three seconds, to write 1.5 GB.
ulimit -t 20
"$PROGRAM" merge smoke.deep wall.deep -o walled.deep
in_stages=$("$PROGRAM" merge walled.deep crowd.deep -o /dev/stdout | cksum)
at_once=$("$PROGRAM" merge smoke.deep wall.deep crowd.deep -o /dev/stdout | cksum)
[ "$at_once" = "$in_stages" ] && [ "${at_once#* }" = 1536827331 ] \
  || { echo "the checksum and size are $at_once at once, and $in_stages in stages"; exit 1; }

expect_to_stop merge smoke.deep wall.deep crowd.deep
