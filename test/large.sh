#!/bin/sh
# Runs every command on a 1920 x 1080 frame of five million samples, and merges 300 files at once.
set -eu
. "$(dirname "$0")/helpers"

# Smoke at depths 2 and 8 fills the frame, and a wall at depth 5 covers its left half.
awk 'BEGIN {
  print "rectangle 0 0 1919 1079\nchannels R G"
  for (y = 0; y < 1080; y++) for (x = 0; x < 1920; x++)
    print x, y, "8 0.5 0.25 0.5\n" x, y, "2 0.5 0.25 0.5"
}' | "$PROGRAM" build - -o smoke.deep
awk 'BEGIN {
  print "rectangle 0 0 959 1079\nchannels B"
  for (y = 0; y < 1080; y++) for (x = 0; x < 960; x++) print x, y, "5 1 1"
}' | "$PROGRAM" build - -o wall.deep

"$PROGRAM" merge smoke.deep wall.deep -o shot.deep
"$PROGRAM" merge wall.deep smoke.deep -o swapped.deep
cmp shot.deep swapped.deep

expect_equal samples "$("$PROGRAM" dump shot.deep | grep -c '^[0-9]')" $((1920 * 1080 * 2))
expect_equal hidden "$("$PROGRAM" explain 959 1079 smoke.deep wall.deep | grep -c discards)" 1

"$PROGRAM" flatten shot.deep -o shot.csv
half=$((960 * 1080))
expect_equal lines $(($(wc -l < shot.csv))) $((2 * half + 1))
expect_equal wall "$(grep -c ',1.000000,0.500000,0.500000,0.250000$' shot.csv)" $half
expect_equal smoke "$(grep -c ',0.750000,0.000000,0.750000,0.375000$' shot.csv)" $half

"$PROGRAM" dump shot.deep | "$PROGRAM" build - -o swapped.deep
cmp shot.deep swapped.deep

# These sums are exact, so a shift back undoes them.
"$PROGRAM" shift smoke.deep --by -4 -o near.deep
expect_equal shifted "$("$PROGRAM" dump near.deep | grep -cE ' (-2|4) 0.5 0.5 0.25$')" $((4 * half))
"$PROGRAM" shift near.deep --by 4 -o back.deep
cmp smoke.deep back.deep

# Damage in the last row is found after nearly all of the output has been written. None of it stays.
# The file ends with a table of 12 bytes for each row, its checksum of 4, and its offset of 8.
table_start=$(($(wc -c < shot.deep) - 8 - 4 - 1080 * 12))
last_color=$((table_start - 4 - 4))  # It has four bytes, and so does its row's checksum.
printf 'x' | dd of=shot.deep bs=1 seek=$last_color conv=notrunc 2> /dev/null
before=$(cksum shot.csv shot.deep swapped.deep; ls -A)
for command in 'flatten shot.deep -o shot.csv' 'merge shot.deep -o swapped.deep' \
    'shift shot.deep --by 1 -o swapped.deep'; do
  expect_equal "$command" "$("$PROGRAM" $command 2>&1 || echo "exit $?")" \
    'deepmerge: "shot.deep": row 1079 is damaged: its checksum is wrong
exit 1'
done
"$PROGRAM" dump shot.deep 2> /dev/null | "$PROGRAM" build - -o shot.deep 2>&1 | grep -qF 'cut short'
expect_equal files "$(cksum shot.csv shot.deep swapped.deep; ls -A)" "$before"

# Each file has one opaque sample in the same pixel, and a channel of its own.
for n in $(seq 300); do
  printf 'rectangle 0 0 0 0\nchannels c%s\n0 0 %s 1 1\n' "$n" "$n" \
    | "$PROGRAM" build - -o "card$n.deep"
done
"$PROGRAM" merge card*.deep -o cards.deep
expect_equal cards "$("$PROGRAM" dump cards.deep | grep '^[0-9]' | cut -d ' ' -f 1-6)" '0 0 1 1 1 0'
