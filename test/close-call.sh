#!/bin/sh
# With this seed, "never full" is 1.06 s behind after 100 days. Over 30,000 it's 0.2 s ahead.
set -e

"$PROGRAM" "$(dirname "$0")/../studies/close-call.json" --seed 34 > table
diff - table <<'END'
plan            days     average wait  verdict
never full      5000  301.12 ± 0.08 s  too close to call
sometimes full  5000  301.22 ± 0.42 s  too close to call

The margins hold together with about 95% confidence.
Each gap is measured on matching days. Don't compare averages over different days.
Every day weighs the same, so the average rider may wait longer. Rides aren't compared.
END
