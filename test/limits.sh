#!/bin/sh
# Runs studies and options at the ends of their ranges.
set -e

# Prints a study with these stops, riders, cars and plans.
study() {
  printf '{"route": {"stops": %s, "riders_per_hour": %s, "cars_per_hour": %s}, "plans": [%s]}' "$@"
}

# The largest route, with the most buses.
study 1000 100000 100000 '{"name": "a", "headway_minutes": 0.1, "capacity": 9223372036854775807}' |
  "$PROGRAM" - --budget 2 > table
grep -q '^a  *2 .* best' table

# Waits of centuries: one seat a day for over a million riders.
study 2 100000 100000 \
  '{"name": "a", "headway_minutes": 1440, "capacity": 1, "boarding_seconds": 3600}' |
  "$PROGRAM" - --budget 4 > table
grep -Eq '^a +4 +[0-9]{11}\.' table

# A thousand plans.
plans=$(seq 1000 | sed 's/.*/{"name": "p&", "headway_minutes": &}/' | paste -sd, -)
study 3 20 20 "$plans" | "$PROGRAM" - > table
grep -q '^p1 .* best$' table
test "$(grep -c retired table)" = 999

# Memory doesn't depend on the budget or the lead, so both can be as good as unlimited.
most=9223372036854775807
study 2 10 0 '{"name": "a", "headway_minutes": 30}, {"name": "b", "headway_minutes": 60}' |
  "$PROGRAM" - --budget $most --lead $most --min-days 2 --checkpoint 2 \
    --confidence 99.9999999999999 --seed 18446744073709551615 > table
grep -q '^a .* best$' table

# The budget is the only checkpoint if the others are out of reach.
study 2 10 0 '{"name": "a", "headway_minutes": 30}, {"name": "b", "headway_minutes": 60}' |
  "$PROGRAM" - --min-days $most --checkpoint $most > table
grep -q '^a  *5000 .* best$' table
grep -q '^b  *5000 .* retired' table

# No gap reaches the largest tolerance.
study 2 10 0 '{"name": "a", "headway_minutes": 1}, {"name": "b", "headway_minutes": 1440}' |
  "$PROGRAM" - --tolerance 1.7e308 > table
test "$(grep -c ' 5000 .* too close to call$' table)" = 2

# A thousand different costs, up to the highest prices on the most trips.
plans=$(for minutes in $(seq 999); do
  printf '{"name": "p%s", "headway_minutes": %s, "cost_per_day": %s},' \
    "$minutes" "$minutes" $((1000 - minutes))
done)
prices='"cost_per_trip": 1000000000, "cost_per_day": 1000000000'
study 3 20 20 "$plans"'{"name": "top", "headway_minutes": 0.1, '"$prices}" |
  "$PROGRAM" - --by-cost --budget 400 > table
grep -q '^p1  *960  *999  *300 .* best for its cost: .* ahead of p2$' table
grep -q '^top  *9600  *9601000000000  *300 .* best for its cost: .* ahead of p1$' table
