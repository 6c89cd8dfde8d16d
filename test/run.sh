#!/bin/sh
# Runs the built program, $PROGRAM, on real files.
set -eu

printf 'gene,level\na,1\nb,0\n' > genes.csv
printf 'gene,level\nb,0\na,1\n' > expected
"$PROGRAM" genes.csv out
diff expected out/table.csv

# A second run is refused, and leaves nothing behind.
if "$PROGRAM" genes.csv out 2> message; then exit 1; fi
grep -q 'already exists' message
test "$(LC_ALL=C ls -A | paste -sd " ")" = 'expected genes.csv message out'
