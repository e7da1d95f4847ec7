#!/bin/sh
# Sends signals to each command that saves, for each way that it can work long and write little. This
# needs Python and 9 GB of memory. Run it in an empty folder, with the built program's path in PROGRAM.
set -eu
. "$(dirname "$0")/../test/helpers"

failures=0
try() {
  (expect_to_stop "$@") || failures=$((failures + 1))
  rm -f .out.*.saving~  # Or the next save would seem to have begun.
}

# Many samples to build.
awk 'BEGIN {
  print "rectangle 0 0 1919 1079\nchannels R G"
  for (y = 0; y < 1080; y++) for (x = 0; x < 1920; x++) for (i = 0; i < 30; i++) print x, y, i, "0 1 1"
}' > deep.txt
try build deep.txt
rm deep.txt

# Many files with many rows.
awk 'BEGIN {
  print "rectangle 0 0 0 999999\nchannels"
  for (y = 0; y < 1000000; y++) print 0, y, "1 0.5"
}' | "$PROGRAM" build - -o tall.deep
for n in $(seq 120); do ln tall.deep "tall$n"; done
try merge tall[0-9]*

# Many samples that a wall hides.
awk 'BEGIN {
  print "rectangle 0 0 0 999\nchannels"
  for (y = 0; y < 1000; y++) for (i = 0; i < 5000; i++) print 0, y, i, (i == 0)
}' | "$PROGRAM" build - -o walled.deep
"$PROGRAM" shift walled.deep --by 1 -o hidden.deep
for n in $(seq 200); do ln hidden.deep "hidden$n"; done
try merge walled.deep hidden[0-9]*

# Many empty rows, in a file from elsewhere.
python3 - > hollow.deep <<'END'
import struct, sys, zlib
def sealed(section): return section + struct.pack('<I', zlib.crc32(section))
height = 16_000_000
start = b'DEEPPIX1' + sealed(struct.pack('<4i', 0, 0, 0, height - 1))
table = b''.join(struct.pack('<iQ', y, len(start) + 8 * y) for y in range(height))
body = start + sealed(bytes(4)) * height
sys.stdout.buffer.write(body + sealed(table) + struct.pack('<Q', len(body)))
END
try merge hollow.deep
try shift hollow.deep --by 1
try flatten hollow.deep
try flatten hollow.deep --skip-empty

exit $failures
