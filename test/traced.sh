#!/bin/sh
# Runs the example with six more faults through the pit. Tracing them with a point every 2 m
# changes nothing in the report, and adds little time.
set -eu
example=$(dirname "$0")/../example

# Runs the mine in a new folder, with each fault in this many segments. Prints the seconds of
# processor time, which other work on the machine doesn't add to.
forecast() {
  cp -R "$example" "$1"
  awk -v segments="$2" '{ print } /"faults": \[/ {
    for (fault = 0; fault < 6; fault++) {
      printf "{\"name\": \"F%d\", \"width_m\": 2, \"permeability_m_per_day\": 0.1, \"line\": [", fault
      for (i = 0; i <= segments; i++) {
        printf "%s[%.2f, %.2f]", i ? ", " : "", 641903 + 130 * fault + 500 * i / segments,
          6380000 + 4000 * i / segments
      }
      print "]},"
    }
  }' "$example/project.json" > "$1/project.json"
  "$PROGRAM" "$1" > "$1.out"
  times > "$1.times"
  awk -F '[ms]' 'NR == 2 { print int(60 * $1 + $2) }' "$1.times"
}

straight=$(forecast straight 1)
traced=$(forecast traced 2000)
grep -q 'Every stage is dry.' straight.out
cmp straight.out traced.out
[ "$traced" -le $((2 * straight + 3)) ] || { echo "took $traced s, against $straight s"; exit 1; }
