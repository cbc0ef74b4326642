#!/bin/sh
# Tests the output and exit codes of the built program, $PROGRAM. It runs in an empty folder.
set -eu
. "$(dirname "$0")/helpers.sh"

cat > schedule.json <<'END'
{"services": [{"name": "minor", "every": {"km": 5000, "days": 180},
               "tasks": [{"name": "air filter", "wear": {"dust": 2}}]}]}
END
cat > logbook.json <<'END'
{"vehicle": "T 1", "odometer": 0, "entries": [
  {"type": "job", "date": "2020-01-01", "done": ["minor"]},
  {"type": "trip", "date": "2020-01-20", "km": 2500, "hours": 90, "dusty": true}]}
END

expect_exit 0 "$PROGRAM" status schedule.json logbook.json --on 2020-02-01
expect_text out 'DUE       2020-01-20'

# This reads the real clock and time zone.
expect_exit 0 "$PROGRAM" status schedule.json logbook.json
expect_text out OVERDUE

echo '{"departs": "2020-02-01", "legs": [{"date": "2020-02-21", "km": 1, "hours": 1}]}' > route.json
expect_exit 1 "$PROGRAM" plan schedule.json logbook.json route.json
expect_text out 'air filter  minor  overdue by leg 1, 2020-02-21'

# A vehicle that's cleared still doesn't exit with 0 if nobody could read the plan.
echo '{"departs": "2020-02-01", "legs": [{"date": "2020-02-21", "km": 0, "hours": 0}]}' > route.json
expect_exit 0 "$PROGRAM" plan schedule.json logbook.json route.json
if [ -e /dev/full ]; then
  expect_exit 3 sh -c '"$PROGRAM" plan schedule.json logbook.json route.json > /dev/full'
  expect_text err 'the output is incomplete'
fi

expect_exit 2 "$PROGRAM" plan schedule.json logbook.json
expect_exit 2 "$PROGRAM" status schedule.json logbook.json --on 2020-02-30
expect_exit 2 "$PROGRAM" status schedule.json missing
expect_text err 'no such file or folder'

expect_exit 0 "$PROGRAM" --help
expect_text out usage
