#!/bin/sh
# Many channels mustn't slow a command down by more than the size of what it reads and writes.
set -eu

# Each command needs about a second of processor time.
ulimit -t 20

# A crowd in which each character has a few rows and twenty channels of its own.
for n in $(seq 500); do
  awk -v n="$n" 'BEGIN {
    printf "rectangle 0 %d 0 %d\nchannels", 2 * n, 2 * n + 1
    for (c = 0; c < 20; c++) { printf " agent%d.%d", n, c; color = color " 1" }
    print "\n0", 2 * n, "5 1" color "\n0", 2 * n + 1, "5 1" color
  }' | "$PROGRAM" build - -o "agent$n.deep"
done
"$PROGRAM" merge agent*.deep -o crowd.deep

# Every command then takes a file that has all 10,000 channels in each of its 1,000 rows.
"$PROGRAM" dump crowd.deep > crowd.txt
"$PROGRAM" build crowd.txt -o built.deep
cmp crowd.deep built.deep
"$PROGRAM" merge crowd.deep -o merged.deep
cmp crowd.deep merged.deep
"$PROGRAM" shift crowd.deep --by 0 -o shifted.deep
cmp crowd.deep shifted.deep
"$PROGRAM" flatten crowd.deep -o /dev/null
"$PROGRAM" explain 0 14 crowd.deep agent*.deep > explained
grep -qF 'agent7.9 1.000000, agent70.0 0.000000' explained
