#!/bin/sh
# Runs the built program, $PROGRAM, on a real file.
set -eu

printf 'gene,level\na,1\nb,0\n' > genes.csv
printf 'gene,level\nb,0\na,1\n' > expected
"$PROGRAM" genes.csv | diff expected -
