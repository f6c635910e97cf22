#!/bin/sh
# Plans the example mine within 2,200 ML, with one speed at the sites of 30 L/s and a least rate of
# 12 L/s at the others. The steps are longer than the example's, to save time.
set -eu
example=$(dirname "$0")/../example

cp -R "$example" mine
sed -e 's/"pumps_owned": 6/&, "licence": {"ml_per_year": 2200}/; s/"step_days": 14/"step_days": 30/' \
  -e 's/"capacity_l_per_s": 30/&, "min_l_per_s": 30/; s/"capacity_l_per_s": 20/&, "min_l_per_s": 12/' \
  "$example/project.json" > mine/project.json

"$PROGRAM" mine --history history.csv > out
grep -q 'Every stage is dry.' out

# No year is overdrawn, and in some the setting is below 100%.
awk '$3 == "2200.000" { if ($4 > 2200) over = 1; if ($6 != "-" && $6 < 100) turned = 1 }
  END { exit over || !turned }' out

# DW1's bore gives its whole capacity until late in 2028, so its rate shows any turning down.
awk -F , 'NR == 1 { for (i = 1; i <= NF; i++) if ($i == "DW1 L/s") column = i; next }
  $1 < "2028-07" && $column != "" { steps++; if ($column != "30.000") turned = 1 }
  END { exit turned || !column || steps < 15 }' history.csv
