#!/bin/sh
# Checks that the built program runs, reads text from pipes, and gives each of its exit codes.
set -eu
. "$(dirname "$0")/helpers"

printf 'rectangle 0 0 0 0\nchannels R\n0 0 9 1 0.5\n0 0 2 0.5 0.25\n' > wall.txt
expect_exit 0 "$PROGRAM" build wall.txt -o wall.deep
expect_exit 0 "$PROGRAM" dump wall.deep
expect_text out '0 0 2 0.5 0.25'

# A text that's given by name may be a pipe.
cat wall.txt | "$PROGRAM" build /dev/stdin -o piped.deep
cmp wall.deep piped.deep
mkfifo pipe
timeout 20 sh -c 'cat wall.txt > pipe' &
expect_exit 0 "$PROGRAM" build pipe -o named.deep
cmp wall.deep named.deep

expect_exit 1 "$PROGRAM" dump missing
expect_text err 'no such file or folder'

expect_exit 2 "$PROGRAM" build wall.txt
expect_exit 0 "$PROGRAM" --help
expect_text out usage
