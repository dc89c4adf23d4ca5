// The tables that the command prints for plans that have costs.
import server/scenarios
import /src/main { expect_table, footer, warning }

const priced = `
  {
    "route": {"stops": 4, "riders_per_hour": 120, "cars_per_hour": 60},
    "plans": [
      {"name": "today", "headway_minutes": 10, "capacity": 30, "cost_per_trip": 150},
      {"name": "cut to 12", "headway_minutes": 12, "capacity": 30, "cost_per_trip": 150},
      {"name": "bigger buses", "headway_minutes": 10, "capacity": 60, "cost_per_trip": 200},
      {"name": "rush hour extras", "headway_minutes": 11, "peak_headway_minutes": 7, "capacity": 30,
       "cost_per_trip": 150},
      {"name": "every 4", "headway_minutes": 4, "capacity": 30,
       "cost_per_trip": 150, "cost_per_day": 500}
    ]
  }
  `

test "--by-cost shows what each step up in cost buys" with scenarios {
  expect_table("--by-cost --precision 5", priced, """
    plan              trips   cost  days      average wait  verdict
    cut to 12            80  12000  5000  625.43 ± 25.18 s  best for its cost, but the budget ran out short of the precision
    today                96  14400  5000   377.60 ± 9.85 s  best for its cost, but the budget ran out short of the precision: 247.83 ± 15.53 s ahead of cut to 12
    rush hour extras    100  15000   300   286.84 ± 3.06 s  best for its cost: 75.69 ± 30.06 s ahead of today
    every 4             240  36500   300   123.94 ± 0.34 s  best for its cost: 162.90 ± 3.05 s ahead of rush hour extras
    bigger buses         96  19200   300   304.64 ± 0.76 s  retired: 17.80 ± 3.09 s behind rush hour extras
    {footer}
    """)
}

test "without --by-cost, costs don't matter" with scenarios {
  expect_table("--precision 5", priced, """
    plan              days      average wait  verdict
    every 4            300   123.94 ± 0.34 s  best
    rush hour extras   300   286.84 ± 3.06 s  retired: 162.90 ± 3.05 s behind every 4
    bigger buses       300   304.64 ± 0.76 s  retired: 180.71 ± 0.81 s behind every 4
    today              300  362.53 ± 32.43 s  retired: 238.59 ± 32.38 s behind every 4
    cut to 12          300  593.78 ± 85.65 s  retired: 469.85 ± 85.59 s behind every 4
    {footer}
    """)
}

const same_waits = `
  {
    "route": {"stops": 3, "riders_per_hour": 30, "cars_per_hour": 0},
    "plans": [
      {"name": "often", "headway_minutes": 5, "cost_per_trip": 10},
      {"name": "roomy", "headway_minutes": 10, "capacity": 90, "cost_per_day": 1000},
      {"name": "plain", "headway_minutes": 10, "cost_per_trip": 10},
      {"name": "seldom", "headway_minutes": 20, "cost_per_day": 0}
    ]
  }
  `

test "a dearer plan with the same waits is too close to call" with scenarios {
  expect_table("--by-cost --budget 400", same_waits, """
    plan    trips  cost  days     average wait  verdict
    seldom     48     0   300  604.69 ± 2.61 s  best for its cost
    plain      96   960   400  303.33 ± 1.14 s  too close to call with roomy: 301.22 ± 2.37 s ahead of seldom
    roomy      96  1000   400  303.33 ± 1.14 s  too close to call with plain: 0.00 ± 0.00 s ahead of plain
    often     192  1920   300  153.58 ± 0.70 s  best for its cost: 149.88 ± 1.19 s ahead of roomy
    {footer}
    """)
}

const fares = `
  {
    "route": {"stops": 3, "riders_per_hour": 30, "cars_per_hour": 0},
    "plans": [
      {"name": "slow doors", "headway_minutes": 10, "boarding_seconds": 20, "cost_per_day": 960},
      {"name": "cash", "headway_minutes": 10, "boarding_seconds": 3.1, "cost_per_trip": 10},
      {"name": "card", "headway_minutes": 10, "cost_per_day": 480, "cost_per_trip": 5},
      {"name": "every 6", "headway_minutes": 6, "cost_per_trip": 10},
      {"name": "gilded", "headway_minutes": 10, "boarding_seconds": 3.2, "cost_per_day": 1200}
    ]
  }
  `

test "plans of the same cost are never separated, and a dearer one can be behind" with scenarios {
  expect_table("--by-cost --budget 400", fares, """
    plan        trips  cost  days     average wait  verdict
    card           96   960   400  303.33 ± 1.19 s  too close to call with cash
    cash           96   960   400  303.46 ± 1.20 s  too close to call with card
    gilded         96  1200   400  303.56 ± 1.21 s  too close to call with card: 0.23 ± 0.16 s behind card
    every 6       160  1600   300  183.45 ± 0.85 s  best for its cost: 120.23 ± 1.64 s ahead of gilded
    slow doors     96   960   300  331.71 ± 1.79 s  retired: 28.25 ± 1.84 s behind card
    {footer}
    """)
}

const early_stop = `
  {
    "route": {"stops": 3, "riders_per_hour": 30, "cars_per_hour": 0},
    "plans": [
      {"name": "every 10", "headway_minutes": 10, "cost_per_day": 100},
      {"name": "every 10.2", "headway_minutes": 10.2, "cost_per_day": 200},
      {"name": "every 5", "headway_minutes": 5, "cost_per_day": 300}
    ]
  }
  `

test "the others race on after a plan stops as best for its cost" with scenarios {
  expect_table("--by-cost --min-days 20 --checkpoint 20 --budget 1000", early_stop, """
    plan        trips  cost  days     average wait  verdict
    every 10       96   100    60  303.13 ± 4.00 s  best for its cost
    every 5       192   300    20  153.77 ± 4.39 s  best for its cost: 150.22 ± 6.06 s ahead of every 10
    every 10.2     95   200    60  310.36 ± 3.32 s  retired: 7.23 ± 5.39 s behind every 10
    {footer}{warning}
    """)
}

// The minibus only pays for the 96 buses that set out before 22:00, of the hundreds that it runs.
const minibus = `
  {
    "route": {"stops": 4, "riders_per_hour": 120, "cars_per_hour": 60},
    "plans": [
      {"name": "minibus", "headway_minutes": 10, "capacity": 5,
       "cost_per_trip": 150, "cost_per_day": null},
      {"name": "full size", "headway_minutes": 10, "cost_per_trip": 151}
    ]
  }
  `

test "a plan that can't carry its riders looks cheap, since later buses are free" with scenarios {
  expect_table("--by-cost --budget 300", minibus, """
    plan       trips   cost  days          average wait  verdict
    minibus       96  14400   300  53964.99 ± 2950.83 s  best for its cost, but the budget ran out short of the precision
    full size     96  14496   300       304.63 ± 0.45 s  best for its cost: 53660.36 ± 2950.79 s ahead of minibus
    {footer}
    """)
}
