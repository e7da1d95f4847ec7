#!/bin/sh
# Sends signals to saves that work for a long time and write very little.
set -eu
. "$(dirname "$0")/helpers"

# Builds fog.deep, which is $1 pixels wide and $2 high, with $3 overlapping samples in each.
build_fog() {
  awk -v width="$1" -v height="$2" -v n="$3" 'BEGIN {
    print "rectangle 0 0", width - 1, height - 1 "\nchannels R"
    for (y = 0; y < height; y++) for (x = 0; x < width; x++) for (i = 0; i < n; i++)
      print x, y, i ":" i + n, "0.001 0.001"
  }' | "$PROGRAM" build - -o fog.deep
}

build_fog 64 64 1000
expect_to_stop flatten fog.deep
build_fog 200 1 5000
expect_to_stop flatten fog.deep
expect_to_stop flatten fog.deep --skip-empty

# A signal stops a save that would go on for years, while there's still time to clean up.
printf 'rectangle 0 0 2147483647 2147483647\nchannels\n' | "$PROGRAM" build - -o endless.deep
expect_exit 143 timeout --preserve-status 2 "$PROGRAM" flatten endless.deep -o /dev/null
expect_text err 'it was stopped'

# A pipe mustn't hold a save up, whether nobody has opened it or nobody reads it.
printf 'rectangle 0 0 9999 9999\nchannels\n' | "$PROGRAM" build - -o vast.deep
mkfifo pipe
for reader in /dev/null pipe; do
  expect_exit 143 timeout --preserve-status -k 2 0.5 "$PROGRAM" flatten vast.deep -o pipe 3<> $reader
done
