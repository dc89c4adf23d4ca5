// The trips and waits that the command prints for awkward headways.
import server/scenarios
import /src/main { expect_table, footer, warning }

const odd_timetables = `
  {
    "route": {"stops": 2, "riders_per_hour": 20, "cars_per_hour": 0},
    "plans": [
      {"name": "once", "headway_minutes": 1440, "capacity": 1000,
       "cost_per_trip": 1000000000, "cost_per_day": 1000000000},
      {"name": "peaks only", "headway_minutes": 200, "peak_headway_minutes": 25,
       "cost_per_trip": 3},
      {"name": "every 7", "headway_minutes": 7, "cost_per_trip": 3},
      {"name": "every 7.5", "headway_minutes": 7.5, "cost_per_trip": 3}
    ]
  }
  `

test "trips follow the timetable, and a cost can pass a billion" with scenarios {
  expect_table("--by-cost --budget 60 --precision 8", odd_timetables, """
    plan        trips        cost  days         average wait  verdict
    peaks only     14          42    60   3943.65 ± 155.33 s  best for its cost, but the budget ran out short of the precision
    every 7.5     128         384    60      227.93 ± 2.24 s  best for its cost: 3715.72 ± 155.39 s ahead of peaks only
    every 7       138         414    60      214.11 ± 2.51 s  best for its cost: 13.82 ± 3.59 s ahead of every 7.5
    once            1  2000000000    60  60045.29 ± 335.18 s  retired: 59831.18 ± 335.31 s behind every 7
    {footer}{warning}
    """)
}

// Plan a has a bus at 07:04, and 25 peak headways later, one at exactly 09:00.
const due_at_nine = `
  {
    "route": {"stops": 4, "riders_per_hour": 120, "cars_per_hour": 60},
    "plans": [
      {"name": "a", "headway_minutes": 8, "peak_headway_minutes": 4.64, "cost_per_trip": 150},
      {"name": "b", "headway_minutes": 10, "cost_per_day": 21200}
    ]
  }
  `

test "a bus that's due as a rush hour ends doesn't cost its plan another trip" with scenarios {
  expect_table("--by-cost", due_at_nine, """
    plan  trips   cost  days     average wait  verdict
    a       141  21150   300  202.35 ± 0.60 s  best for its cost
    b        96  21200   300  304.63 ± 0.68 s  retired: 102.28 ± 0.92 s behind a
    {footer}
    """)
}

const due_at_changes = `
  {
    "route": {"stops": 4, "riders_per_hour": 120, "cars_per_hour": 60},
    "plans": [
      {"name": "14 an hour", "headway_minutes": 10, "peak_headway_minutes": 4.285714285714286,
       "cost_per_trip": 150},
      {"name": "17 an hour", "headway_minutes": 10, "peak_headway_minutes": 3.5294117647058822,
       "cost_per_trip": 150},
      {"name": "due at six", "headway_minutes": 10, "peak_headway_minutes": 1.92,
       "cost_per_trip": 150},
      {"name": "due at four", "headway_minutes": 3.36, "peak_headway_minutes": 35,
       "cost_per_trip": 150},
      {"name": "just inside", "headway_minutes": 8, "peak_headway_minutes": 4.6399999,
       "cost_per_trip": 150}
    ]
  }
  `

test "a bus that's due as any headway changes adds no trip, unless it's earlier" with scenarios {
  expect_table("--by-cost --budget 300", due_at_changes, """
    plan         trips   cost  days      average wait  verdict
    14 an hour     128  19200   300   231.37 ± 0.58 s  best for its cost
    17 an hour     140  21000   300   221.89 ± 0.60 s  best for its cost: 9.48 ± 0.24 s ahead of 14 an hour
    just inside    142  21300   300   201.31 ± 0.45 s  too close to call with due at six: 20.58 ± 0.67 s ahead of 17 an hour
    due at six     197  29550   300   201.97 ± 0.63 s  too close to call with just inside: 0.67 ± 0.67 s behind just inside
    due at four    221  33150   300  806.02 ± 32.88 s  retired: 604.72 ± 32.85 s behind just inside
    {footer}
    """)
}

const at_or_after_nine = `
  {
    "route": {"stops": 4, "riders_per_hour": 120, "cars_per_hour": 60},
    "plans": [
      {"name": "due at nine", "headway_minutes": 8, "peak_headway_minutes": 4.64},
      {"name": "just after", "headway_minutes": 8, "peak_headway_minutes": 4.6400001}
    ]
  }
  `

test "a bus that's due at 09:00 gives the waits of one that's due just after" with scenarios {
  expect_table("--budget 400", at_or_after_nine, """
    plan         days     average wait  verdict
    due at nine   400  202.26 ± 0.38 s  too close to call
    just after    400  202.26 ± 0.38 s  too close to call
    {footer}
    """)
}
