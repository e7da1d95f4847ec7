#!/bin/sh
# Rewrites an input in place while the built program is reading it. No output may mix the two takes.
set -eu

expect_equal() {
  [ "$2" = "$3" ] || { echo "$1: expected '$3', but got '$2'"; exit 1; }
}

# Prints the red of each sample in a dump.
reds() { awk '/^[0-9]/ { print $5 }'; }

# Builds a file of $1 rows, each with one sample whose red is $2.
build_rows() {
  awk -v rows="$1" -v red="$2" 'BEGIN {
    print "rectangle 0 0 0 50000\nchannels R"
    for (y = 0; y < rows; y++) print 0, y, "5 1", red
  }' | "$PROGRAM" build - -o "$3"
}

# A dump waits on a full pipe while its file grows by a row and keeps its time, as on a coarse clock.
build_rows 50000 1 in.deep
build_rows 50001 2 retake.deep
touch -r in.deep retake.deep
{ "$PROGRAM" dump in.deep 2> err || echo "exit $?" >> err; } | {
  read -r _  # So the file has been opened.
  sleep 1
  cp -p retake.deep in.deep
  cat > rest
}
expect_equal 'samples of the retake' "$(reds < rest | grep -c 2)" 0
expect_equal dump "$(cat err)" 'deepmerge: "in.deep": it has changed since it was read
exit 1'
