#!/bin/sh
# Plans the example mine on 12,000 cells of patchy rock, whose permeability varies a hundredfold.
set -eu

mkdir mine
awk 'BEGIN {
  print "ncols 120 nrows 100 xllcorner 640000 yllcorner 6380000 cellsize 40"
  for (i = 0; i < 12000; i++) print 0.5 * 10 ^ sin(i * i % 7919)
}' > mine/permeability.asc

sed -e 's/"cell_size": 100, "columns": 48, "rows": 40/"cell_size": 40, "columns": 120, "rows": 100/' \
  -e 's/"storage.asc"/0.02/; s/"levels.asc"/385/; s/"step_days": 14/"step_days": 30/' \
  "$(dirname "$0")/../example/project.json" > mine/project.json

"$PROGRAM" mine > out
grep -q 'Every stage is dry.' out
awk '$1 == "mismatch" { gap = $2 < 0 ? -$2 : $2 } $1 == "tolerance" { ok = gap <= $2 }
  END { exit !ok }' out
