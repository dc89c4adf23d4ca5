#!/bin/sh
# The city study's tables, as a build that never sweeps prints them.
set -e

study="$(dirname "$0")/../studies/city.json"
ending="Every day weighs the same, so the average rider may wait longer. Rides aren't compared.
Rows with under 300 days may have met too few bad ones, so trust them less."

check() {
  table=$("$PROGRAM" "$study" --min-days 2 --tolerance 0 --seed "$1")
  test "$(echo "$table" | tail -n 2)" = "$ending"
  test "$(echo "$table" | sed '$d' | sed '$d' | cksum)" = "$2"
}

check 1 '2842437443 2038'
check 2 '4208700544 2058'
check 3 '4177561646 2038'
check 4 '3264168465 2061'
check 5 '408606241 2056'
