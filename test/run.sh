#!/bin/sh
# Runs the built program, $PROGRAM, on the example. It starts in an empty folder.
set -eu
cp "$(dirname "$0")"/../example/* .

# Saves what the check prints in the files out and err, and tests its exit code.
expect_exit() {
  code=0
  "$PROGRAM" track.csv trains.csv "$2" > out 2> err || code=$?
  [ "$code" = "$1" ] || { echo "$2: expected exit code $1, but got $code: $(cat err)"; exit 1; }
}

# The machine's own time zone makes no difference.
for zone in UTC Pacific/Auckland; do
  export TZ=$zone
  expect_exit 1 closures.csv
  diff advisory.txt out
done

grep -v V-315 closures.csv > fewer.csv
expect_exit 0 fewer.csv
grep -q '0 stranded, 3 diverted' out

sed 's/10\.1\.2027/31.4.2027/' closures.csv > typo.csv
expect_exit 2 typo.csv
[ ! -s out ]
[ "$(cat err)" = "closure-check: typo.csv: line 4: there's no such day as 31.4.2027" ]
