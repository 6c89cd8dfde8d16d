#!/bin/sh
# Runs the built program, $PROGRAM, on a real file.
set -eu

printf 'gene,level\na,0\nb,1\n' > genes.csv
"$PROGRAM" genes.csv | diff genes.csv -
