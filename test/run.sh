#!/bin/sh
# Runs the built program, $PROGRAM, on real files.
set -eu

printf 'gene,level\na,1\nb,0\n' > genes.csv
printf 'gene,level\nb,0\na,1\n' > expected
"$PROGRAM" genes.csv out
diff expected out/table.csv
