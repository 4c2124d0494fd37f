#!/bin/sh
# Runs a railway of about the Czech network's size: 3,000 stations, 10,000 trains spread over a
# year, and 950 requests that never end. The answer is known from how it's laid out.
set -eu

awk -f "$(dirname "$0")/track.awk" > track.csv

# Each line has 100 electric trains and 100 diesels, which run its whole length.
awk 'BEGIN {
  print "train,traction,date,departs,from,route,max_delay"
  for (y = 0; y < 50; y++) {
    route = ""
    for (x = 0; x < 59; x++) route = route (x % 10 == 5 ? " +2" : "") " line" y "." x
    for (n = 0; n < 200; n++) {
      traction = n % 2 ? "diesel" : "electric"
      printf "T%d.%d,%s,%d.%d.2027,22:00,%d.0,%s,30\n", y, n, traction, n % 25 + 1, n % 12 + 1, y, route
    }
  }
}' > trains.csv

# On every other line, two crews close the middle section one after the other, and a train could wait
# for either alone. The other requests close links that nobody needs, around the clock.
awk 'BEGIN {
  print "request,crew,section,first_date,last_date,from,until"
  for (y = 0; y < 50; y += 2) {
    printf "early%d,crew,line%d.30,1.1.2027,31.12.9999,22:00,00:50\n", y, y
    printf "late%d,crew,line%d.30,1.1.2027,31.12.9999,00:50,04:00\n", y, y
  }
  for (y = 0; y < 45; y++) for (x = 0; x < 20; x++)
    printf "other%d.%d,crew,link%d.%d,1.1.2027,31.12.9999,00:00,24:00\n", y, x, y, x
}' > closures.csv

code=0
started=$(date +%s)
"$PROGRAM" track.csv trains.csv closures.csv > out || code=$?
seconds=$(($(date +%s) - started))
cp out by_range
[ "$code" = 1 ]
summary="Advisory for 10,000 trains and 950 requests: 2,500 stranded, 2,500 diverted, 5,000 as planned."
[ "$(head -n 1 out)" = "$summary" ]
[ "$(grep -c '^  Blocked' out)" = 2500 ]
[ "$(grep -c '^  Blocked together by: early\([0-9]*\) (crew), late\1 (crew)$' out)" = 2500 ]
[ "$(grep -c '^  Arrives .*, 10 min late$' out)" = 2500 ]

# One night has one train on each line, each with the same lines as in the year's list.
timeout $((3 * seconds + 10)) "$PROGRAM" --night 1.1.2027 track.csv trains.csv closures.csv > out ||
  [ $? = 1 ]
counts="50 trains and 950 requests: 25 stranded, 0 diverted, 25 as planned"
[ "$(head -n 1 out)" = "Advisory for the night of 1.1.2027, $counts." ]
[ "$(tail -n +3 out)" = "$(awk -v RS= -v ORS='\n\n' '/\), 1\.1\.2027 22:00 from/' by_range)" ]

# A diesel goes round by the next line, five minutes behind that line's own train. It has to wait
# for a longer headway, and with one of an hour it's crowded out. Stranded trains stay as they were.
with_headway() {
  timeout $((3 * seconds + 10)) "$PROGRAM" --headway "$1" track.csv trains.csv closures.csv > out ||
    [ $? = 1 ]
  counts="2,500 stranded, $2, 5,000 as planned"
  [ "$(head -n 1 out)" = "Advisory for 10,000 trains and 950 requests: $counts." ]
  [ "$(sed -n '2,12501p' out)" = "$(sed -n '2,12501p' by_range)" ]
}

with_headway 20 "0 crowded out, 2,500 diverted"
[ "$(grep -c '^  Arrives .*, 25 min late$' out)" = 2500 ]
with_headway 60 "2,500 crowded out, 0 diverted"
[ "$(grep -c '^  Track taken by: T' out)" = 2500 ]

# A mistyped year, or a delay that's meant as "no limit", takes no longer than any other train.
expect_quick() {
  { head -n 2 trains.csv; echo "$1"; } > two.csv
  timeout 10 "$PROGRAM" track.csv two.csv closures.csv > out || [ $? = 1 ]
  [ "$(head -n 1 out)" = "Advisory for 2 trains and 950 requests: $2." ]
}

expect_quick "X,diesel,7.1.7027,22:00,1.0,line1.0,30" "1 stranded, 0 diverted, 1 as planned"
expect_quick "X,diesel,7.1.2027,22:00,1.0,link1.0,999999999" "1 stranded, 1 diverted, 0 as planned"

# A row for each night gives the same list as a range of dates, in about the same time.
awk -F, -v OFS=, 'NR == 1 { print; next } {
  for (month = 1; month <= 12; month++) for (day = 1; day <= 28; day++)
    print $1, $2, $3, day "." month ".2027", "", $6, $7
}' closures.csv > nightly.csv
timeout $((3 * seconds + 10)) "$PROGRAM" track.csv trains.csv nightly.csv > out || [ $? = 1 ]
cmp out by_range
