#!/bin/sh
# README.md's table by cost, whose plans stop on different days, is the same on any real threads.
set -e

cat > expected <<'END'
plan              trips   cost  days      average wait  verdict
cut to 12            80  12000  3400  621.18 ± 29.88 s  best for its cost
today                96  14400   500  369.80 ± 28.61 s  best for its cost: 239.64 ± 46.27 s ahead of cut to 12
rush hour extras    100  15000   300   286.84 ± 3.06 s  best for its cost: 75.69 ± 30.06 s ahead of today
every 4             240  36500   300   123.94 ± 0.34 s  best for its cost: 162.90 ± 3.05 s ahead of rush hour extras
bigger buses         96  19200   300   304.64 ± 0.76 s  retired: 17.80 ± 3.09 s behind rush hour extras

The margins hold together with about 95% confidence.
Each gap is measured on matching days. Don't compare averages over different days.
Every day weighs the same, so the average rider may wait longer. Rides aren't compared.
END

study="$(dirname "$0")/../studies/priced.json"
days=$(awk '/±/ { for (i = 1; $i != "±"; i++); sum += $(i - 2) } END { print sum }' expected)
for threads in 1 2 3 8 32; do
  for lead in 1 7 5000; do
    "$PROGRAM" "$study" --by-cost --precision 30 --effort -j $threads --lead $lead > table 2> effort
    diff expected table
    read -r _ counted _ discarded _ canceled _ < effort
    test "$counted" = "$days"
    test $((discarded + canceled)) -le $((5 * (lead - 1)))
  done
done
