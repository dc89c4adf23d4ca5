// What --time-limit does to the command's output. test/time-limit.py tries it on the real clock.
import server/scenarios { CommandResult, run_command }
import /src/main { expect_table, footer, warning, with_tool }

const three_priced = `
  {
    "route": {"stops": 4, "riders_per_hour": 120, "cars_per_hour": 60},
    "plans": [
      {"name": "today", "headway_minutes": 10, "capacity": 30, "cost_per_trip": 150},
      {"name": "every 6", "headway_minutes": 6, "capacity": 30, "cost_per_trip": 150},
      {"name": "bigger buses", "headway_minutes": 10, "capacity": 60, "cost_per_trip": 260}
    ]
  }
  `

test "a time limit that isn't reached changes nothing" with scenarios {
  expect_table("--time-limit 60", three_priced, """
    plan          days      average wait  verdict
    every 6        300   184.12 ± 0.60 s  best
    bigger buses   300   304.64 ± 0.72 s  retired: 120.52 ± 0.88 s behind every 6
    today          300  362.53 ± 30.56 s  retired: 178.41 ± 30.28 s behind every 6
    {footer}
    """)
}

test "the longest time limit changes nothing in a table by cost" with scenarios {
  expect_table("--time-limit 1000000 --by-cost --precision 25 -j 3", three_priced, """
    plan          trips   cost  days      average wait  verdict
    today            96  14400   600  368.17 ± 24.73 s  best for its cost
    every 6         160  24000   300   184.12 ± 0.60 s  best for its cost: 178.41 ± 30.28 s ahead of today
    bigger buses     96  24960   300   304.64 ± 0.72 s  retired: 120.52 ± 0.88 s behind every 6
    {footer}
    """)
}

const repainted = `
  {
    "route": {"stops": 4, "riders_per_hour": 120, "cars_per_hour": 60},
    "plans": [
      {"name": "today", "headway_minutes": 8},
      {"name": "new paint", "headway_minutes": 8},
      {"name": "cut to 15", "headway_minutes": 15}
    ]
  }
  `

test "a time limit with decimals changes nothing if the budget runs out first" with scenarios {
  expect_table("--time-limit 30.5 --budget 450 -j 1", repainted, """
    plan       days     average wait  verdict
    today       450  244.17 ± 0.43 s  too close to call
    new paint   450  244.17 ± 0.43 s  too close to call
    cut to 15   300  456.17 ± 1.16 s  retired: 212.04 ± 1.28 s behind today
    {footer}
    """)
}

const shuttles = `
  {
    "route": {"stops": 4, "riders_per_hour": 120, "cars_per_hour": 60},
    "plans": [
      {"name": "shuttle", "headway_minutes": 1.92, "cost_per_trip": 10},
      {"name": "slower shuttle", "headway_minutes": 2.56, "cost_per_trip": 10}
    ]
  }
  `

test "a distant time limit changes nothing while nearly all the workers are waiting"
    with scenarios {
  expect_table(
    "--time-limit 600 --by-cost --budget 40 -j 256 --lead 1",
    shuttles,
    """
      plan            trips  cost  days    average wait  verdict
      slower shuttle    375  3750    40  80.27 ± 0.37 s  best for its cost
      shuttle           500  5000    40  61.42 ± 0.32 s  best for its cost: 18.86 ± 0.47 s ahead of slower shuttle
      {footer}{warning}
      """,
    "STET_CORES=256",
  )
}

// Computing takes no simulated time, so only a limit that's under a microsecond is ever reached.
test "out of time, the exit code is 4, and all that's known goes to standard error" with scenarios {
  with_tool(() => {
    stderr = """
      busrace: out of time after 0 of at most 5000 days, with 2 plans unfinished
      plan         days  average wait  verdict
      hourly          0       unknown  unfinished
      half-hourly     0       unknown  unfinished
      days: 0 counted, 0 discarded, 0 canceled

      """
    expect run_command("village --time-limit 1e-9 --effort -j 3")
      == CommandResult { exit_code: 4, stderr }
  })
}

const two_headways = `
  {
    "route": {"stops": 3, "riders_per_hour": 30, "cars_per_hour": 0},
    "plans": [
      {"name": "today", "headway_minutes": 10},
      {"name": "often", "headway_minutes": 5}
    ]
  }
  `

test "before the first whole day, the averages are unknown" with scenarios {
  with_tool(() => {
    stderr = """
      busrace: out of time after 0 of at most 5000 days, with 2 plans unfinished
      plan   days  average wait  verdict
      today     0       unknown  unfinished
      often     0       unknown  unfinished

      """
    expect run_command("- --time-limit 1e-9", input: two_headways)
      == CommandResult { exit_code: 4, stderr }
  })
}
