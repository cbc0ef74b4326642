#!/bin/sh
# Runs the built program on a large schedule, a logbook far longer than any vehicle's life, and very
# long routes. Its totals, verdicts, jobs on the road, spares, names of legs, job to log and
# warnings all have to come out exactly.
set -eu
. "$(dirname "$0")/helpers.sh"

# Each of these three writes one input file. Its arguments set the awk variables that it lists.

# 20 services, each inside the next, with 10 tasks each.
#   limits           the fields of each service's "every"
#   first_mandatory  whether the innermost service's first task is mandatory
write_schedule() {
  awk -v limits='"km": 10000' -v first_mandatory=true 'END {
    printf "{\"services\": ["
    for (s = 1; s <= 20; s++) {
      printf "%s{\"name\": \"s%d\", \"every\": {%s}, ", (s > 1 ? "," : ""), s, limits
      if (s > 1) printf "\"includes\": [\"s%d\"], ", s - 1
      printf "\"tasks\": ["
      for (t = 1; t <= 10; t++) {
        printf "%s{\"name\": \"t%d.%d\", \"wear\": {\"dust\": 2}, ", (t > 1 ? "," : ""), s, t
        if (s == 1 && t == 1) printf "\"mandatory\": %s, ", first_mandatory
        printf "\"spares\": [{\"name\": \"rag\", \"count\": 1000}]}"
      }
      printf "]}"
    }
    print "]}"
  }' "$@" /dev/null > schedule.json
}

# 10,000 rounds of a full service, 20 dusty trips of 100 km, and a new odometer.
#   jobs         how many of the rounds, from the first, have their service
#   hours        of each trip
#   old_reading  of each odometer
#   last_entry   one more entry, to end with
write_logbook() {
  awk -v jobs=10000 -v hours=2 -v old_reading=2000 -v last_entry= 'END {
    date = "\"date\": \"2027-01-01\""
    printf "{\"vehicle\": \"T 1\", \"odometer\": 0, \"entries\": ["
    for (round = 1; round <= 10000; round++) {
      if (round > 1) printf ","
      if (round <= jobs) printf "{\"type\": \"job\", %s, \"done\": [\"s20\"]},\n", date
      for (trip = 1; trip <= 20; trip++)
        printf "{\"type\": \"trip\", %s, \"km\": 100, \"hours\": %s, \"dusty\": true},\n",
          date, hours
      printf "{\"type\": \"odometer_replaced\", %s, \"old_reading\": %s, \"new_reading\": 0}\n",
        date, old_reading
    }
    if (last_entry != "") printf ", %s", last_entry
    print "]}"
  }' "$@" /dev/null > logbook.json
}

# A route whose legs are all alike, and have no engine hours.
#   legs   how many there are
#   km     of each leg
#   stop   at the end of each, as JSON
#   place  where each ends, if anywhere
write_route() {
  awk -v stop=null -v place= 'END {
    printf "{\"departs\": \"2027-01-01\", \"legs\": ["
    for (leg = 1; leg <= legs; leg++) {
      printf "%s{\"date\": \"2027-01-02\", ", (leg > 1 ? "," : "")
      if (place != "") printf "\"place\": \"%s\", ", place
      printf "\"km\": %d, \"hours\": 0, \"stop\": %s}\n", km, stop
    }
    print "]}"
  }' "$@" /dev/null > route.json
}

status() { "$PROGRAM" status schedule.json logbook.json --on 2027-01-01; }
plan() { "$PROGRAM" plan schedule.json logbook.json route.json; }

expect_equal() {
  [ "$1" = "$2" ] || fail "expected '$2', but got '$1'"
}

expect_line() {
  grep -qxF -- "$1" out || fail "expected the line '$1', but the report begins: $(head -n 20 out)"
}

# Checks how many of the report's lines match a pattern.
expect_count() {
  count=$(grep -c -- "$2" out) || true
  [ "$count" = "$1" ] || fail "expected $1 lines to match '$2', but got $count"
}

# Names the checks that follow, so that any failure says which it was.
check() { current_check=$1; }
trap '[ $? = 0 ] || echo "failed: $current_check"' EXIT

check "the totals of 220,000 entries are exact"
write_schedule
write_logbook
expect_exit 0 status
expect_text out 'with 20,000,000 km in all'
expect_count 200 ' 6,000 '

check "a route that uses up just what's left is cleared"
write_route legs=6000 km=1
expect_exit 0 plan
expect_line CLEARED

check "one more leg makes every task required"
write_route legs=6001 km=1
expect_exit 1 plan
expect_count 200 'overdue by leg 6001,'
expect_equal "$(tail -n 1 out)" '  {"type": "job", "date": "2027-01-01", "done": ["s20"]}'

check "every task is done at every garage but the last"
write_route legs=6001 km=6000 stop='"garage"'
expect_exit 0 plan
expect_line 'CLEARED, provided that the work on the road is done'
expect_count 1200000 '^  leg '
expect_line '  rag  1,200,000,000'

check "each job is at the last of the 10,000 stops that could do it"
write_route legs=100000 km=1 stop='"garage"'
expect_exit 1 plan
expect_count 1800 '^  leg [1-9]0000,'
expect_line '  rag  1,800,000'

check "if those legs all end at one place, each job says which it means"
write_route legs=100000 km=1 stop='"garage"' place=Ndutu
expect_exit 1 plan
expect_count 1800 '^  Ndutu (leg [1-9]0000), 2027-01-02 '

check "with the innermost task optional no service is whole, so the job to log names the other 199"
write_schedule first_mandatory=false
write_route legs=6001 km=1
expect_exit 1 plan
job=$(tail -n 1 out)
expect_equal "$(echo "$job" | tr ',' '\n' | grep -c '"t[0-9]')" 199

check "that job clears the vehicle when it's pasted in"
write_logbook last_entry="$job"
expect_exit 0 plan
expect_line CLEARED

check "with no jobs after the first, a status warns of every guess since"
write_schedule limits='"km": 10000, "hours": 100'
write_logbook jobs=1 hours=0 old_reading=2000.01
warnings='Warnings:
  km that no trip explains, counted as good road: 100
  km of trips with no engine hours: 20,000,000'
expect_exit 0 status
expect_equal "$(tail -n 3 out)" "$warnings"

check "a plan has the same warnings, and that of its own legs"
write_route legs=100000 km=10000000
expect_exit 1 plan
expect_equal "$(head -n 7 out | tail -n 4)" "$warnings
  km of this route with no engine hours: 1,000,000,000,000"
