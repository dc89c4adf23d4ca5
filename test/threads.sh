#!/bin/sh
# On real threads, the table never changes and the waste stays within the lead.
set -e

cat > study.json <<'END'
{
  "route": { "stops": 12, "riders_per_hour": 400, "cars_per_hour": 750 },
  "plans": [
    { "name": "often", "headway_minutes": 6 },
    { "name": "twin", "headway_minutes": 6 },
    { "name": "nearly", "headway_minutes": 6.01 },
    { "name": "later", "headway_minutes": 6.04 },
    { "name": "seldom", "headway_minutes": 15, "bus_lane": true }
  ]
}
END

run() { "$PROGRAM" study.json --budget 1010 --checkpoint 50 --effort "$@"; }

# Runs these options on one thread, into the file `expected`, and then compares others with that.
compare_threads() {
  run "$@" -j 1 > expected 2> effort
  read -r _ expected_count _ < effort
  grep -q '^often  *1010 .* too close to call$' expected
  grep -q '^twin  *1010 .* too close to call$' expected
  grep -q '^nearly  *1010 .* too close to call$' expected

  wasted=0
  for threads in 2 3 8 256; do
    for lead in 1 7 5000; do
      run "$@" -j $threads --lead $lead > table 2> effort
      diff expected table
      read -r _ counted _ discarded _ canceled _ < effort
      test "$counted" = "$expected_count"
      test $((discarded + canceled)) -le $((2 * (lead - 1)))
      wasted=$((wasted + discarded + canceled))
    done
  done

  # A lone worker wastes nothing, so this shows that the others ran.
  test $wasted -gt 0
}

compare_threads --min-days 2 --tolerance 0
grep -q '^later  *100 .* retired: .* behind nearly$' expected
grep -q '^seldom  *50 .* retired: .* behind often$' expected

compare_threads
grep -q '^later  *300 .* retired: .* behind nearly$' expected
grep -q '^seldom  *300 .* retired: .* behind nearly$' expected
