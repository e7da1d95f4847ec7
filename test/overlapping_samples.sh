#!/bin/sh
# Runs every command on pixels that each have 5,000 overlapping samples.
set -eu
. "$(dirname "$0")/helpers"

# Each command needs less than a second of processor time.
ulimit -t 10

# The clouds are staggered in the top row and nested in the bottom one, and faint on the left and
# dense on the right. Each one's red is half its opacity, so each pixel's has to be too.
awk 'BEGIN {
  print "rectangle 0 0 1 1\nchannels R"
  for (n = 0; n < 5000; n++) for (y = 0; y < 2; y++) {
    depth = n ":" (y == 0 ? 5000 + n : 10000 - n)
    print 0, y, depth, "0.0002 0.0001\n" 1, y, depth, "0.25 0.125"
  }
}' | "$PROGRAM" build - -o smoke.deep

# 1 - (1 - 0.0002)^5000 is 0.632157.
expect_equal table "$("$PROGRAM" flatten smoke.deep)" 'x,y,opacity,R
0,0,0.632157,0.316079
1,0,1.000000,0.500000
0,1,0.632157,0.316079
1,1,1.000000,0.500000'

# A black wall halves each nested cloud, and (1 - (1 - 0.0002)^2500) / 2 is 0.196750.
printf 'rectangle 0 1 0 1\nchannels\n0 1 5000 1\n' | "$PROGRAM" build - -o wall.deep
"$PROGRAM" explain 0 1 smoke.deep wall.deep > explained
expect_equal remarks "$(grep -c 'cut off by layer 5001' explained)" 5000
expect_equal faint "$(tail -n 1 explained)" 'flattened: opacity 1.000000, R 0.196750'
expect_equal dense "$("$PROGRAM" explain 1 0 smoke.deep | tail -n 1)" \
  'flattened: opacity 1.000000, R 0.500000'

"$PROGRAM" merge smoke.deep wall.deep -o shot.deep
"$PROGRAM" dump shot.deep > shot.txt
expect_equal kept "$(grep -c : shot.txt)" 20000
"$PROGRAM" build shot.txt -o again.deep
cmp shot.deep again.deep

# So far away, each cloud rounds to a point, and all the depths in a pixel tie.
"$PROGRAM" shift shot.deep --by 1e30 -o far.deep
expect_equal points "$("$PROGRAM" dump far.deep | grep -c '^. . 1e+30 ')" 20001
