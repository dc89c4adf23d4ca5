// The tables that the command prints when it compares plans by their waits alone.
import server/scenarios
import /src/main { expect_table, footer, warning }

// In the long run, the lane is over 4 s ahead.
const lane_or_road = `
  {
    "route": {"stops": 12, "riders_per_hour": 400, "cars_per_hour": 750},
    "plans": [
      {"name": "lane 10", "headway_minutes": 10, "bus_lane": true, "capacity": 110},
      {"name": "road 8", "headway_minutes": 8, "capacity": 110}
    ]
  }
  `

test "comparing more often doesn't retire a plan before it has met bad days" with scenarios {
  expect_table("--checkpoint 20 --budget 500", lane_or_road, """
    plan     days      average wait  verdict
    road 8    500  309.31 ± 29.97 s  too close to call
    lane 10   500   310.34 ± 0.67 s  too close to call
    {footer}
    """)
}

const three_headways = `
  {
    "route": {"stops": 3, "riders_per_hour": 40, "cars_per_hour": 0},
    "plans": [
      {"name": "every 12", "headway_minutes": 12},
      {"name": "every 11", "headway_minutes": 11},
      {"name": "every 10", "headway_minutes": 10}
    ]
  }
  `

test "the first checkpoint is the first multiple from the least number of days" with scenarios {
  expect_table("--min-days 25 --checkpoint 10 --budget 47", three_headways, """
    plan      days     average wait  verdict
    every 10    30  305.21 ± 3.13 s  best
    every 11    30  335.74 ± 4.13 s  retired: 30.53 ± 4.13 s behind every 10
    every 12    30  365.61 ± 4.73 s  retired: 60.40 ± 5.72 s behind every 10
    {footer}{warning}
    """)
}

test "a budget under the least number of days is the only checkpoint" with scenarios {
  expect_table("--budget 250", three_headways, """
    plan      days     average wait  verdict
    every 10   250  304.57 ± 0.92 s  best
    every 11   250  333.88 ± 1.28 s  retired: 29.30 ± 1.51 s behind every 10
    every 12   250  363.71 ± 1.36 s  retired: 59.14 ± 1.64 s behind every 10
    {footer}{warning}
    """)
}

const cash_or_card = `
  {
    "route": {"stops": 2, "riders_per_hour": 40, "cars_per_hour": 0},
    "plans": [
      {"name": "cash", "headway_minutes": 10, "boarding_seconds": 3},
      {"name": "card", "headway_minutes": 10, "boarding_seconds": 2.9995}
    ]
  }
  `

test "a gap that no rider could notice is too close to call" with scenarios {
  // This gap is only larger than its margin at day 100.
  expect_table(each("", "--min-days 2"), cash_or_card, """
    plan  days     average wait  verdict
    card  5000  303.88 ± 0.32 s  too close to call
    cash  5000  303.88 ± 0.32 s  too close to call
    {footer}
    """)
}

test "with no tolerance, any gap that's larger than its margin retires a plan" with scenarios {
  expect_table("--min-days 2 --tolerance 0", cash_or_card, """
    plan  days     average wait  verdict
    card   100  303.22 ± 2.30 s  best
    cash   100  303.22 ± 2.30 s  retired: 0.01 ± 0.00 s behind card
    {footer}{warning}
    """)
}

test "plans that are nearer than the tolerance keep going, while others are retired"
    with scenarios {
  expect_table("--tolerance 45 --budget 450", three_headways, """
    plan      days     average wait  verdict
    every 10   450  304.17 ± 0.81 s  too close to call
    every 11   450  333.65 ± 1.02 s  too close to call
    every 12   300  363.89 ± 1.44 s  retired: 59.42 ± 1.68 s behind every 10
    {footer}
    """)
}

// The small buses overflow on busy days, so their average rider waits longer than the large ones'.
const small_or_large = `
  {
    "route": {"stops": 6, "riders_per_hour": 300, "cars_per_hour": 300},
    "plans": [
      {"name": "small", "headway_minutes": 10, "capacity": 58},
      {"name": "large", "headway_minutes": 14, "capacity": 200}
    ]
  }
  `

test "every day weighs the same, however busy it is, and the table says so" with scenarios {
  expect_table("--budget 200 --confidence 50", small_or_large, """
    plan   days      average wait  verdict
    small   200  397.26 ± 19.12 s  best, but the budget ran out short of the precision
    large   200   430.27 ± 0.49 s  retired: 33.01 ± 18.86 s behind small
    {footer.replace("95%", "50%")}{warning}
    """)
}

const lane_or_jam = `
  {
    "route": {"stops": 2, "riders_per_hour": 100, "cars_per_hour": 2000},
    "plans": [
      {"name": "lane", "headway_minutes": 10, "bus_lane": true},
      {"name": "jam", "headway_minutes": 9.9}
    ]
  }
  `

test "a jam that only lengthens rides counts for nothing, and the table says so" with scenarios {
  expect_table("", lane_or_jam, """
    plan  days     average wait  verdict
    jam    300  301.93 ± 0.81 s  best
    lane   300  305.10 ± 0.89 s  retired: 3.17 ± 1.23 s behind jam
    {footer}
    """)
}

const lone_plan = `
  {
    "route": {"stops": 3, "riders_per_hour": 40, "cars_per_hour": 0},
    "plans": [
      {"name": "today", "headway_minutes": 10}
    ]
  }
  `

test "a lone plan runs until it's precise enough" with scenarios {
  expect_table("--precision 0.7", lone_plan, """
    plan   days     average wait  verdict
    today   800  303.92 ± 0.69 s  best
    {footer}
    """)
}

const no_riders = `
  {
    "route": {"stops": 5, "riders_per_hour": 0, "cars_per_hour": 100},
    "plans": [
      {"name": "rare", "headway_minutes": 60},
      {"name": "often", "headway_minutes": 5}
    ]
  }
  `

test "with no riders, plans are too close to call even with no tolerance" with scenarios {
  expect_table("--budget 350 --tolerance 0", no_riders, """
    plan   days   average wait  verdict
    rare    350  0.00 ± 0.00 s  too close to call
    often   350  0.00 ± 0.00 s  too close to call
    {footer}
    """)
}
