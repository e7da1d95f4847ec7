#!/bin/sh
# Tries to make each command write into one of its own inputs, by a link or a redirection.
set -eu
. "$(dirname "$0")/helpers"

printf 'rectangle 0 0 0 0\nchannels R\n0 0 9 1 0.5\n0 0 2 0.5 0.25\n' > wall.txt
expect_exit 0 "$PROGRAM" build wall.txt -o wall.deep

# An input is left alone however the output names it, even by a link or a redirection.
cp wall.txt was.txt
cp wall.deep was.deep
ln -s wall.deep soft.deep
ln wall.deep hard.deep
for output in soft.deep hard.deep; do
  expect_exit 1 "$PROGRAM" merge wall.deep -o $output
  expect_exit 1 "$PROGRAM" shift wall.deep --by 1 -o $output
  expect_exit 1 "$PROGRAM" flatten wall.deep -o $output
done

expect_exit 1 "$PROGRAM" build - -o wall.txt < wall.txt
expect_text err "the output can't be one of the inputs"
for command in flatten dump 'explain 0 0'; do
  expect_exit 1 sh -c "\"\$PROGRAM\" $command wall.deep >> wall.deep"
  expect_text err "the output can't be one of the inputs"
done

cmp wall.txt was.txt
cmp wall.deep was.deep

# Standard input is an input too if it's open for writing as well, or has been partly read.
{ echo '# A title'; cat wall.txt; } > titled.txt
for opening in 'exec <> in' 'exec < in; read -r title'; do
  cp titled.txt in
  expect_exit 1 sh -c "$opening; \"\$PROGRAM\" build - -o in"
  expect_text err "the output can't be one of the inputs"
  expect_exit 1 sh -c "$opening; \"\$PROGRAM\" build - -o missing/new 2>> in"
  cmp titled.txt in

  expect_exit 0 sh -c "$opening; rm in; \"\$PROGRAM\" build - -o titled.deep"
  cmp wall.deep titled.deep
done

# No stream carries anything into an input, whether the command would succeed or has a complaint.
for command in 'build in -o new' 'build - -o new < in' 'merge in -o new' 'merge missing in -o new' \
    'explain 0 0 in' 'explain 9 9 wall.deep in' 'flatten in' 'flatten in -o new' 'dump in' \
    'shift in --by 1 -o new'; do
  for input in wall.deep wall.txt; do
    cp $input in
    for streams in '>> in' '1<> in'; do
      sh -c "\"\$PROGRAM\" $command $streams" 2> err || true
      cmp $input in
    done

    for streams in '2>> in' '2<> in' '>> in 2>&1'; do
      expect_exit 1 sh -c "\"\$PROGRAM\" $command $streams"
      cmp $input in
    done
  done
done

# Other redirections still work.
expect_exit 1 sh -c '"$PROGRAM" dump wall.txt >> log 2>&1'
expect_text log 'not a deep pixel file'
expect_exit 0 sh -c '"$PROGRAM" dump wall.deep 2>&-'
expect_exit 0 "$PROGRAM" build - -o was.deep < wall.txt
cmp wall.deep was.deep
expect_exit 0 sh -c '"$PROGRAM" dump wall.deep >> log'
expect_text log '0 0 2 0.5 0.25'
