#!/bin/sh
# The system may kill Python partway through the clustering, most often for want of memory. Here a
# limit on CPU time does it, since these rows take Python many seconds.
set -eu

{ echo gene,level; seq 8000 | sed 's/^/g,/'; } > genes.csv
code=0
(ulimit -t 1; exec "$PROGRAM" genes.csv out) 2> message || code=$?

cat message
test "$code" = 1
grep -q '^heatorder: the Python module was stopped' message
test ! -e out
