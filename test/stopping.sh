#!/bin/sh
# Runs a year of trains that stop at every station of the national track. Each run should take
# seconds, and its limit leaves room for a slow machine.
set -eu

awk -f "$(dirname "$0")/track.awk" > track.csv

# On each line, a diesel runs from end to end every night, and may be $1 minutes late.
write_trains() {
  awk -v max_delay="$1" 'BEGIN {
    print "train,traction,date,departs,from,route,max_delay"
    split("31 28 31 30 31 30 31 31 30 31 30 31", days)
    for (y = 0; y < 50; y++) {
      route = "line" y ".0"
      for (x = 1; x < 59; x++) route = route " +1 line" y "." x
      for (month = 1; month <= 12; month++) for (day = 1; day <= days[month]; day++)
        printf "T%d,diesel,%d.%d.2027,22:00,%d.0,%s,%d\n", y, day, month, y, route, max_delay
    }
  }' > trains.csv
}

# On every other line, one request closes sections 10 to 20 every night.
awk 'BEGIN {
  print "request,crew,section,first_date,last_date,from,until"
  for (y = 0; y < 50; y += 2) for (x = 10; x <= 20; x++)
    printf "V%d,crew,line%d.%d,1.1.2027,31.12.2027,22:00,04:00\n", y, y, x
}' > closures.csv

run() { timeout 60 "$PROGRAM" "$@" track.csv trains.csv closures.csv > out; }

# $1 trains run to plan, and as many are diverted. Each of those arrives $2, and drops the stops
# with the numbers $3 on its line.
expect_diverted() {
  head -n 1 out | tr -d , | grep -q " 0 stranded.* $1 diverted $1 as planned\.$"
  [ "$(grep -c "^  Arrives .*, $2$" out)" = "$1" ]
  sed -n 's/^  Stops dropped or cut short: //p' out | sed 's/[0-9]*\.//g; s/,//g' > dropped
  if [ -z "$3" ]; then [ ! -s dropped ]; else [ "$(grep -cx "$3" dropped)" = "$1" ]; fi
}

# Each stop beside the closed sections costs ten minutes by the next line, until time runs out.
write_trains 30
lost="17 18 19 20 $(seq -s ' ' 23 58)"
run
expect_diverted 9125 "30 min late" "$lost"
run --headway 5
expect_diverted 9125 "30 min late" "$lost"
run --night 2.2.2027
expect_diverted 25 "30 min late" "$lost"

# It's as quick when every stop is kept, and there's time to go anywhere on the network.
write_trains 600
run
expect_diverted 9125 "110 min late" ""
