#!/bin/sh
# Rewrites an input in place while the built program is reading it. No output may mix the two takes.
set -eu
. "$(dirname "$0")/helpers"

# Prints the red of each sample in a dump.
reds() { awk '/^[0-9]/ { print $5 }'; }

# Builds a file of $1 rows, each with one sample whose red is $2.
build_rows() {
  awk -v rows="$1" -v red="$2" 'BEGIN {
    print "rectangle 0 0 0 50000\nchannels R"
    for (y = 0; y < rows; y++) print 0, y, "5 1", red
  }' | "$PROGRAM" build - -o "$3"
}

# A dump waits on a full pipe while its file grows by a row and keeps its time, as on a coarse clock.
build_rows 50000 1 in.deep
build_rows 50001 2 retake.deep
touch -r in.deep retake.deep
{ "$PROGRAM" dump in.deep 2> err || echo "exit $?" >> err; } | {
  read -r _  # So the file has been opened.
  sleep 1
  cp -p retake.deep in.deep
  cat > rest
}
expect_equal 'samples of the retake' "$(reds < rest | grep -c 2)" 0
expect_equal dump "$(cat err)" 'deepmerge: "in.deep": it has changed since it was read
exit 1'

[ -r /proc/self/io ] || { echo "there's no /proc/PID/io, to see a read under way" > "$SKIP_FILE"; exit 0; }
comment_end=100000000

# Writes over in.txt a sample of red $1, a very long comment, and $2 more such samples. The comment
# is a hole in the file, so it takes no time to write.
write_take() {
  printf '# A title\nrectangle 0 0 0 9\nchannels R\n0 0 5 1 %s\n#' "$1" 1<> in.txt
  { echo; for y in $(seq "$2"); do echo "0 $y 5 1 $1"; done; } \
    | dd of=in.txt bs=1 seek=$comment_end 2> /dev/null
}

# Sets bytes_read to how much the process $1 has read, or fails if it has ended.
check_progress() {
  read -r _ _ state _ < "/proc/$1/stat" && [ "$state" != Z ] && read -r _ bytes_read < "/proc/$1/io"
} 2> /dev/null

# Runs the shell line $1 on a take of red 1. While that's partway through the comment, the text
# becomes a take of red 2, with $2 samples after the comment. Prints how it ended, and the reds saved.
build_during_rewrite() {
  for _ in $(seq 50); do
    rm -f out.deep
    write_take 1 2
    sh -c "$1" 2> err &
    pid=$!
    while check_progress $pid && [ "$bytes_read" -lt 1000000 ]; do :; done
    kill -STOP $pid 2> /dev/null || true
    write_take 2 "$2"
    check_progress $pid || bytes_read=$comment_end
    kill -CONT $pid 2> /dev/null || true
    code=0
    wait $pid || code=$?

    # On a busy machine the read may have finished first, which shows nothing.
    if [ "$bytes_read" -lt $((comment_end / 2)) ]; then
      echo "exit $code:" $(cat err) $([ ! -e out.deep ] || "$PROGRAM" dump out.deep | reds)
      return
    fi
  done

  echo "it was never caught reading: $(cat err)"
}

for text in '- < in.txt' in.txt '/dev/stdin < in.txt'; do
  line="exec \"\$PROGRAM\" build $text -o out.deep"
  expect_equal "$text, same size" "$(build_during_rewrite "$line" 2)" 'exit 0: 2 2 2'
  expect_equal "$text, shorter" "$(build_during_rewrite "$line" 1)" 'exit 0: 2 2'
  expect_equal "$text, longer" "$(build_during_rewrite "$line" 3)" 'exit 0: 2 2 2 2'
done

# Standard input can't be read again if it's open for writing too, or partly read, so the build stops.
build='exec "$PROGRAM" build - -o out.deep'
for line in "$build <> in.txt" "exec < in.txt; read -r title; $build"; do
  for samples in 2 1 3; do
    expect_equal "$line, $samples" "$(build_during_rewrite "$line" $samples)" \
      'exit 1: deepmerge: "/dev/stdin": it has changed since it was read'
  done
done
