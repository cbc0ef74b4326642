#!/bin/sh
# Replays a logbook far longer than any vehicle's life against a large schedule, and plans a long
# route. The totals have to come out exactly.
set -eu

# 20 services, each inside the next, with 10 tasks each.
awk 'BEGIN {
  spares = "\"spares\": [{\"name\": \"rag\", \"count\": 1000}]"
  printf "{\"services\": ["
  for (s = 1; s <= 20; s++) {
    printf "%s{\"name\": \"s%d\", \"every\": {\"km\": 10000}, ", (s > 1 ? "," : ""), s
    if (s > 1) printf "\"includes\": [\"s%d\"], ", s - 1
    printf "\"tasks\": ["
    for (t = 1; t <= 10; t++)
      printf "%s{\"name\": \"t%d.%d\", \"wear\": {\"dust\": 2}, %s}",
        (t > 1 ? "," : ""), s, t, spares
    printf "]}"
  }
  print "]}"
}' > schedule.json

# 10,000 rounds of a full service, 20 trips of 100 km, and a new odometer.
awk 'BEGIN {
  date = "\"date\": \"2027-01-01\""
  printf "{\"vehicle\": \"T 1\", \"odometer\": 0, \"entries\": ["
  for (round = 1; round <= 10000; round++) {
    printf "%s{\"type\": \"job\", %s, \"done\": [\"s20\"]},\n", (round > 1 ? "," : ""), date
    for (trip = 1; trip <= 20; trip++)
      printf "{\"type\": \"trip\", %s, \"km\": 100, \"hours\": 2, \"dusty\": true},\n", date
    printf "{\"type\": \"odometer_replaced\", %s, \"old_reading\": 2000, \"new_reading\": 0}\n", date
  }
  print "]}"
}' > logbook.json

# Writes a route with this many legs, each of this many km and ending at this stop.
route() {
  awk -v legs="$1" -v km="$2" -v stop="$3" 'BEGIN {
    date = "\"date\": \"2027-01-02\""
    printf "{\"departs\": \"2027-01-01\", \"legs\": ["
    for (leg = 1; leg <= legs; leg++)
      printf "%s{%s, \"km\": %d, \"hours\": 0, \"stop\": %s}\n",
        (leg > 1 ? "," : ""), date, km, stop
    print "]}"
  }' > route.json
}

"$PROGRAM" status schedule.json logbook.json --on 2027-01-01 > out
grep -q 'with 20,000,000 km in all' out
test "$(grep -c ' 6,000 ' out)" = 200

route 6000 1 null
"$PROGRAM" plan schedule.json logbook.json route.json > out
grep -qx CLEARED out

route 6001 1 null
code=0
"$PROGRAM" plan schedule.json logbook.json route.json > out || code=$?
test "$code" = 1
test "$(grep -c 'overdue by leg 6001,' out)" = 200
test "$(tail -n 1 out)" = '  {"type": "job", "date": "2027-01-01", "done": ["s20"]}'

# Every task is done at every garage but the last.
route 6001 6000 '"garage"'
"$PROGRAM" plan schedule.json logbook.json route.json > out
grep -qx 'CLEARED, provided that the work on the road is done' out
test "$(grep -c '^  leg ' out)" = 1200000
grep -qx '  rag  1,200,000,000' out

# Each job has 10,000 stops to choose from.
route 100000 1 '"garage"'
code=0
"$PROGRAM" plan schedule.json logbook.json route.json > out || code=$?
test "$code" = 1
test "$(grep -c '^  leg [1-9]0000,' out)" = 1800
grep -qx '  rag  1,800,000' out

# The same legs all end at one place, so each job has to say which it means.
sed 's/"km"/"place": "Ndutu", &/' route.json > one_place.json
code=0
"$PROGRAM" plan schedule.json logbook.json one_place.json > out || code=$?
test "$code" = 1
test "$(grep -c '^  Ndutu (leg [1-9]0000), 2027-01-02 ' out)" = 1800

# With the innermost task optional, no service is whole. The job to log then names the other 199,
# and clears the vehicle when it's pasted in.
sed 's/"t1\.1",/& "mandatory": false,/' schedule.json > optional.json
route 6001 1 null
code=0
"$PROGRAM" plan optional.json logbook.json route.json > out || code=$?
test "$code" = 1
test "$(tail -n 1 out | tr ',' '\n' | grep -c '"t[0-9]')" = 199
{ sed '$d' logbook.json; echo ", $(tail -n 1 out)]}"; } > pasted.json
"$PROGRAM" plan optional.json pasted.json route.json > out
grep -qx CLEARED out

# With no jobs after the first, every km is warned of. The trips have no hours, and each odometer
# shows 0.01 km more than they do.
sed 's/"km": 10000/&, "hours": 100/g' schedule.json > by_hours.json
sed -e '2,$s/.*"job".*/,/' -e 's/"hours": 2/"hours": 0/' -e 's/"old_reading": 2000/&.01/' \
  logbook.json > without_hours.json
route 100000 10000000 null
cat > expected <<'END'
Warnings:
  km that no trip explains, counted as good road: 100
  km of trips with no engine hours: 20,000,000
END
"$PROGRAM" status by_hours.json without_hours.json --on 2027-01-01 > out
tail -n 3 out | diff expected -
echo '  km of this route with no engine hours: 1,000,000,000,000' >> expected
code=0
"$PROGRAM" plan by_hours.json without_hours.json route.json > out || code=$?
test "$code" = 1
sed -n 4,7p out | diff expected -
