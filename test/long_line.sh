#!/bin/sh
# Builds a line that's far longer than any real one: 300 stations, with a service each way. The fare
# is flat but for one cheap journey from end to end, so nearly every stop has to share a number.
set -eu

awk -v n=300 'BEGIN {
  for (i = 1; i <= n; i++) {
    comma = i > 1 ? "," : ""
    stations = stations comma "{\"name\": \"S" i "\", \"km\": " i "}"
    down = down comma "\"S" i "\""
    up = up comma "\"S" (n + 1 - i) "\""
  }
  print "{\"name\": \"Long\", \"windows\": 20, \"stations\": [" stations "],"
  print "\"bands\": [{\"up_to_km\": " n ", \"yen\": 200}],"
  print "\"special_fares\": [{\"between\": [\"S1\", \"S" n "\"], \"yen\": 100}],"
  print "\"child_rounding\": {\"round\": \"up\", \"to_yen\": 10},"
  print "\"services\": [{\"name\": \"Down\", \"stops\": [" down "]},"
  print "{\"name\": \"Up\", \"stops\": [" up "]}]}"
}' > line.json

"$PROGRAM" build line.json fares > report
grep -qF '300 stations, 89,700 journeys, 20 windows' report
# From each end, the 298 shorter journeys cost more, for an adult and for a child.
[ "$(grep -c '^  From ' report)" -eq 1192 ]
[ "$(grep -c '<section' fares/posters.html)" -eq 300 ]
[ "$(wc -l < fares/board.csv)" -eq 1201 ]
grep -q '^Up,300,S1,,adult,100\(,200\)\{19\}.$' fares/board.csv
# Each service's card has 30 sheets, and the cheap journey is on the first one's last row.
[ "$(grep -c '<section' fares/driver-cards.html)" -eq 60 ]
[ "$(grep -o '<b>200</b><br>100<' fares/driver-cards.html | wc -l)" -eq 89698 ]
grep -qF '<tr><th>S1</th><td><b>100</b><br>50</td><td><b>200</b>' fares/driver-cards.html

# With a minimum that's above every fare, every journey is counted.
sed 's/"windows"/"min_child_yen": 1000, &/' line.json > mistyped.json
"$PROGRAM" check mistyped.json > report
grep -qxF "With a minimum of ¥1,000, a child pays the adult's fare on 89,700 journeys." report
