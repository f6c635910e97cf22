#!/bin/sh
# Plans the example mine within a licence, and adds up its pumping from the history.
set -eu
example=$(dirname "$0")/../example

# Runs the example, as edited by sed, in a new folder. Prints the seconds of processor time, which
# other work on the machine doesn't add to.
forecast() {
  cp -R "$example" "$1"
  sed "$2" "$example/project.json" > "$1/project.json"
  "$PROGRAM" "$1" --history "$1.csv" > "$1.out"
  times > "$1.times"
  awk -F '[ms]' 'NR == 2 { print int(60 * $1 + $2) + 1 }' "$1.times"
}

licence() { echo "s/\"pumps_owned\": 6/&, \"licence\": {\"ml_per_year\": $1}/"; }

# The ML in the busiest water year. Each rate is rounded, so this may be out by a tenth.
peak() {
  awk -F , 'NR > 1 {
    split($1, date, "-")
    year = date[1] - (date[2] < 3); month = (date[2] + 9) % 12
    day = 365 * year + int(year / 4) + int((153 * month + 2) / 5) + date[3]
    taken[water_year] += rate * (day - last_day) * 0.0864
    if (taken[water_year] > most) most = taken[water_year]
    last_day = day; water_year = date[1] - (date[2] < 7); rate = 0
    for (i = 10; i <= NF; i++) rate += $i
  } END { printf "%d\n", most + 0.9 }' "$1.csv"
}

free=$(forecast free '')
held=$(forecast held "$(licence 2300)")
grep -q 'Every stage is dry.' held.out
[ "$(peak free)" -gt 2480 ]
[ "$(peak held)" -le 2300 ] || { echo "took $(peak held) ML in a year"; exit 1; }

# Without a licence it takes under two seconds, so this is about half a minute.
[ "$held" -le $((17 * free)) ] || { echo "took $held s, against $free s"; exit 1; }

# A shallow cutback after the last bench needs no pump to run on.
cutback='{"name": "Cutback", "start": "2031-07-01", "end": "2033-01-01", "floor_m": 395,'
cutback="$cutback"' "outline": [[642850, 6382000], [642625, 6382312], [642625, 6381688]]},'
forecast plenty "$(licence 9000)" > /dev/null
forecast cutback "$(licence 9000); s/\"stages\": \[/& $cutback/" > /dev/null
grep -q '^Cutback .* dry$' cutback.out
cmp plenty.csv cutback.csv
