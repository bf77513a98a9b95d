#!/bin/sh
# Runs fit on a hundred stations, on a line that makes it work hard. The fare is flat, but the first
# 50 stations each have their own fare to the terminus. So the joins beyond them cut nothing and are
# all made first, and then have to be undone one by one.
set -eu

awk -v n=100 'BEGIN {
  for (i = 1; i <= n; i++) {
    comma = i > 1 ? "," : ""
    stations = stations comma "{\"name\": \"S" i "\", \"km\": " i "}"
    down = down comma "\"S" i "\""
    up = up comma "\"S" (n + 1 - i) "\""
    if (i <= 50) fares = fares comma "{\"between\": [\"S" i "\", \"S" n "\"], \"yen\": " 20 * i "}"
  }
  print "{\"name\": \"Long\", \"windows\": 26, \"stations\": [" stations "],"
  print "\"bands\": [{\"up_to_km\": " n ", \"yen\": 5000}], \"special_fares\": [" fares "],"
  print "\"child_rounding\": {\"round\": \"up\", \"to_yen\": 10},"
  print "\"services\": [{\"name\": \"Down\", \"stops\": [" down "]},"
  print "{\"name\": \"Up\", \"stops\": [" up "]}]}"
}' > line.json

# It takes under a second, and the rest is room for a slow machine.
timeout 10 "$PROGRAM" fit line.json > proposal

# The 50 stations go in pairs, each of which cuts one fare by 20 yen, and the rest share one window.
pairs=$(seq 1 2 49 | awk '{ printf "%s{\"from\": \"S%d\", \"to\": \"S%d\"}", (NR > 1 ? ", " : ""), $1, $1 + 1 }')
[ "$(head -n 1 proposal)" = "\"fare_groups\": [$pairs]" ]
grep -qxF 'Fares cut by groups: ¥500 in all' proposal
