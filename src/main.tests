// These tests run the real main on a simulated machine.
import server/scenarios { CommandResult, run_command }

const village = `
  {
    "route": {"stops": 3, "riders_per_hour": 6, "cars_per_hour": 10},
    "plans": [
      {"name": "hourly", "headway_minutes": 60},
      {"name": "half-hourly", "headway_minutes": 30, "capacity": 20, "bus_lane": true}
    ]
  }
  `

const quick = "--budget 40 --min-days 2 --checkpoint 10 --precision 45"

pub fn with_tool(scene: fn()) {
  scenarios.run(main, autostart: false, files: [("village", village)], scene)
}

const footer = """

  The margins hold together with about 95% confidence.
  Each gap is measured on matching days. Don't compare averages over different days.
  Every day weighs the same, so the average rider may wait longer. Rides aren't compared.

  """

const warning = "Rows with under 300 days may have met too few bad ones, so trust them less.\n"

fn expect_table(options: Str, input: Str, stdout: Str, variables: Str = "") {
  with_tool(() => {
    expect run_command("{variables} - {options}", input: input) == CommandResult { stdout }
  })
}

// On such a quiet route, riders wait about half the headway, which is 900 s or 1800 s.
const village_table = """
  plan         days       average wait  verdict
  half-hourly    20   908.76 ± 30.43 s  best
  hourly         10  1747.30 ± 81.75 s  retired: 838.59 ± 97.23 s behind half-hourly
  {footer}{warning}
  """

test "the table is the same for any threads and lead" with scenarios {
  options = each("-j 1", "-j 3", "-j 5 --lead 1", "-j 2 --lead 99")
  with_tool(() => {
    expect run_command("village {quick} {options}") == CommandResult { stdout: village_table }
  })
}

test "the study can be piped in, and the effort goes to standard error" with scenarios {
  with_tool(() => {
    expect run_command("- {quick} -j 1 --effort", input: village) == CommandResult {
      stdout: village_table,
      stderr: "days: 30 counted, 0 discarded, 0 canceled\n",
    }
  })
}

test "the seed and the confidence change the numbers" with scenarios {
  option = each("--seed 2", "--confidence 99")
  with_tool(() => {
    expect run_command("village {quick} {option}").stdout.lines()[1] != village_table.lines()[1]
  })
}

test "the precision and the budget say when the last plan stops" with scenarios {
  (options, days, verdict) = each(
    ("--budget 40 --precision 99", "10", "best"),
    ("--budget 35 --precision 1", "35", "best, but the budget ran out short of the precision"),
  )

  with_tool(() => {
    row = copy run_command("village --min-days 2 --checkpoint 10 {options}").stdout.lines()[1]
    expect row.words().get(1) == days and row.ends_with(" s  {verdict}")
  })
}

// Without `simulate`, the first worker would run every day before the others began.
test "with a lead of 1, no day is wasted, however the workers interleave" with scenarios {
  with_tool(() => {
    outcome = simulate(only: [], () => run_command("village {quick} --effort -j 3 --lead 1"))
    expect outcome == CommandResult {
      stdout: village_table,
      stderr: "days: 30 counted, 0 discarded, 0 canceled\n",
    }
  })
}

// In the long run, the lane is over 4 s ahead.
const lane_or_road = `
  {
    "route": {"stops": 12, "riders_per_hour": 400, "cars_per_hour": 750},
    "plans": [
      {"name": "lane 10", "headway_minutes": 10, "bus_lane": true, "capacity": 110},
      {"name": "road 8", "headway_minutes": 8, "capacity": 110}
    ]
  }
  `

test "comparing more often doesn't retire a plan before it has met bad days" with scenarios {
  expect_table("--checkpoint 20 --budget 500", lane_or_road, """
    plan     days      average wait  verdict
    road 8    500  309.31 ± 29.97 s  too close to call
    lane 10   500   310.34 ± 0.67 s  too close to call
    {footer}
    """)
}

const three_headways = `
  {
    "route": {"stops": 3, "riders_per_hour": 40, "cars_per_hour": 0},
    "plans": [
      {"name": "every 12", "headway_minutes": 12},
      {"name": "every 11", "headway_minutes": 11},
      {"name": "every 10", "headway_minutes": 10}
    ]
  }
  `

test "the first checkpoint is the first multiple from the least number of days" with scenarios {
  expect_table("--min-days 25 --checkpoint 10 --budget 47", three_headways, """
    plan      days     average wait  verdict
    every 10    30  305.21 ± 3.13 s  best
    every 11    30  335.74 ± 4.13 s  retired: 30.53 ± 4.13 s behind every 10
    every 12    30  365.61 ± 4.73 s  retired: 60.40 ± 5.72 s behind every 10
    {footer}{warning}
    """)
}

test "a budget under the least number of days is the only checkpoint" with scenarios {
  expect_table("--budget 250", three_headways, """
    plan      days     average wait  verdict
    every 10   250  304.57 ± 0.92 s  best
    every 11   250  333.88 ± 1.28 s  retired: 29.30 ± 1.51 s behind every 10
    every 12   250  363.71 ± 1.36 s  retired: 59.14 ± 1.64 s behind every 10
    {footer}{warning}
    """)
}

const cash_or_card = `
  {
    "route": {"stops": 2, "riders_per_hour": 40, "cars_per_hour": 0},
    "plans": [
      {"name": "cash", "headway_minutes": 10, "boarding_seconds": 3},
      {"name": "card", "headway_minutes": 10, "boarding_seconds": 2.9995}
    ]
  }
  `

test "a gap that no rider could notice is too close to call" with scenarios {
  // This gap is only larger than its margin at day 100.
  expect_table(each("", "--min-days 2"), cash_or_card, """
    plan  days     average wait  verdict
    card  5000  303.88 ± 0.32 s  too close to call
    cash  5000  303.88 ± 0.32 s  too close to call
    {footer}
    """)
}

test "with no tolerance, any gap that's larger than its margin retires a plan" with scenarios {
  expect_table("--min-days 2 --tolerance 0", cash_or_card, """
    plan  days     average wait  verdict
    card   100  303.22 ± 2.30 s  best
    cash   100  303.22 ± 2.30 s  retired: 0.01 ± 0.00 s behind card
    {footer}{warning}
    """)
}

test "plans that are nearer than the tolerance keep going, while others are retired"
    with scenarios {
  expect_table("--tolerance 45 --budget 450", three_headways, """
    plan      days     average wait  verdict
    every 10   450  304.17 ± 0.81 s  too close to call
    every 11   450  333.65 ± 1.02 s  too close to call
    every 12   300  363.89 ± 1.44 s  retired: 59.42 ± 1.68 s behind every 10
    {footer}
    """)
}

const priced = `
  {
    "route": {"stops": 4, "riders_per_hour": 120, "cars_per_hour": 60},
    "plans": [
      {"name": "today", "headway_minutes": 10, "capacity": 30, "cost_per_trip": 150},
      {"name": "cut to 12", "headway_minutes": 12, "capacity": 30, "cost_per_trip": 150},
      {"name": "bigger buses", "headway_minutes": 10, "capacity": 60, "cost_per_trip": 200},
      {"name": "rush hour extras", "headway_minutes": 11, "peak_headway_minutes": 7, "capacity": 30,
       "cost_per_trip": 150},
      {"name": "every 4", "headway_minutes": 4, "capacity": 30,
       "cost_per_trip": 150, "cost_per_day": 500}
    ]
  }
  `

test "--by-cost shows what each step up in cost buys" with scenarios {
  expect_table("--by-cost --precision 5", priced, """
    plan              trips   cost  days      average wait  verdict
    cut to 12            80  12000  5000  625.43 ± 25.18 s  best for its cost, but the budget ran out short of the precision
    today                96  14400  5000   377.60 ± 9.85 s  best for its cost, but the budget ran out short of the precision: 247.83 ± 15.53 s ahead of cut to 12
    rush hour extras    100  15000   300   286.84 ± 3.06 s  best for its cost: 75.69 ± 30.06 s ahead of today
    every 4             240  36500   300   123.94 ± 0.34 s  best for its cost: 162.90 ± 3.05 s ahead of rush hour extras
    bigger buses         96  19200   300   304.64 ± 0.76 s  retired: 17.80 ± 3.09 s behind rush hour extras
    {footer}
    """)
}

test "without --by-cost, costs don't matter" with scenarios {
  expect_table("--precision 5", priced, """
    plan              days      average wait  verdict
    every 4            300   123.94 ± 0.34 s  best
    rush hour extras   300   286.84 ± 3.06 s  retired: 162.90 ± 3.05 s behind every 4
    bigger buses       300   304.64 ± 0.76 s  retired: 180.71 ± 0.81 s behind every 4
    today              300  362.53 ± 32.43 s  retired: 238.59 ± 32.38 s behind every 4
    cut to 12          300  593.78 ± 85.65 s  retired: 469.85 ± 85.59 s behind every 4
    {footer}
    """)
}

const same_waits = `
  {
    "route": {"stops": 3, "riders_per_hour": 30, "cars_per_hour": 0},
    "plans": [
      {"name": "often", "headway_minutes": 5, "cost_per_trip": 10},
      {"name": "roomy", "headway_minutes": 10, "capacity": 90, "cost_per_day": 1000},
      {"name": "plain", "headway_minutes": 10, "cost_per_trip": 10},
      {"name": "seldom", "headway_minutes": 20, "cost_per_day": 0}
    ]
  }
  `

test "a dearer plan with the same waits is too close to call" with scenarios {
  expect_table("--by-cost --budget 400", same_waits, """
    plan    trips  cost  days     average wait  verdict
    seldom     48     0   300  604.69 ± 2.61 s  best for its cost
    plain      96   960   400  303.33 ± 1.14 s  too close to call with roomy: 301.22 ± 2.37 s ahead of seldom
    roomy      96  1000   400  303.33 ± 1.14 s  too close to call with plain: 0.00 ± 0.00 s ahead of plain
    often     192  1920   300  153.58 ± 0.70 s  best for its cost: 149.88 ± 1.19 s ahead of roomy
    {footer}
    """)
}

const fares = `
  {
    "route": {"stops": 3, "riders_per_hour": 30, "cars_per_hour": 0},
    "plans": [
      {"name": "slow doors", "headway_minutes": 10, "boarding_seconds": 20, "cost_per_day": 960},
      {"name": "cash", "headway_minutes": 10, "boarding_seconds": 3.1, "cost_per_trip": 10},
      {"name": "card", "headway_minutes": 10, "cost_per_day": 480, "cost_per_trip": 5},
      {"name": "every 6", "headway_minutes": 6, "cost_per_trip": 10},
      {"name": "gilded", "headway_minutes": 10, "boarding_seconds": 3.2, "cost_per_day": 1200}
    ]
  }
  `

test "plans of the same cost are never separated, and a dearer one can be behind" with scenarios {
  expect_table("--by-cost --budget 400", fares, """
    plan        trips  cost  days     average wait  verdict
    card           96   960   400  303.33 ± 1.19 s  too close to call with cash
    cash           96   960   400  303.46 ± 1.20 s  too close to call with card
    gilded         96  1200   400  303.56 ± 1.21 s  too close to call with card: 0.23 ± 0.16 s behind card
    every 6       160  1600   300  183.45 ± 0.85 s  best for its cost: 120.23 ± 1.64 s ahead of gilded
    slow doors     96   960   300  331.71 ± 1.79 s  retired: 28.25 ± 1.84 s behind card
    {footer}
    """)
}

const odd_timetables = `
  {
    "route": {"stops": 2, "riders_per_hour": 20, "cars_per_hour": 0},
    "plans": [
      {"name": "once", "headway_minutes": 1440, "capacity": 1000,
       "cost_per_trip": 1000000000, "cost_per_day": 1000000000},
      {"name": "peaks only", "headway_minutes": 200, "peak_headway_minutes": 25,
       "cost_per_trip": 3},
      {"name": "every 7", "headway_minutes": 7, "cost_per_trip": 3},
      {"name": "every 7.5", "headway_minutes": 7.5, "cost_per_trip": 3}
    ]
  }
  `

test "trips follow the timetable, and a cost can pass a billion" with scenarios {
  expect_table("--by-cost --budget 60 --precision 8", odd_timetables, """
    plan        trips        cost  days         average wait  verdict
    peaks only     14          42    60   3943.65 ± 155.33 s  best for its cost, but the budget ran out short of the precision
    every 7.5     128         384    60      227.93 ± 2.24 s  best for its cost: 3715.72 ± 155.39 s ahead of peaks only
    every 7       138         414    60      214.11 ± 2.51 s  best for its cost: 13.82 ± 3.59 s ahead of every 7.5
    once            1  2000000000    60  60045.29 ± 335.18 s  retired: 59831.18 ± 335.31 s behind every 7
    {footer}{warning}
    """)
}

const early_stop = `
  {
    "route": {"stops": 3, "riders_per_hour": 30, "cars_per_hour": 0},
    "plans": [
      {"name": "every 10", "headway_minutes": 10, "cost_per_day": 100},
      {"name": "every 10.2", "headway_minutes": 10.2, "cost_per_day": 200},
      {"name": "every 5", "headway_minutes": 5, "cost_per_day": 300}
    ]
  }
  `

test "the others race on after a plan stops as best for its cost" with scenarios {
  expect_table("--by-cost --min-days 20 --checkpoint 20 --budget 1000", early_stop, """
    plan        trips  cost  days     average wait  verdict
    every 10       96   100    60  303.13 ± 4.00 s  best for its cost
    every 5       192   300    20  153.77 ± 4.39 s  best for its cost: 150.22 ± 6.06 s ahead of every 10
    every 10.2     95   200    60  310.36 ± 3.32 s  retired: 7.23 ± 5.39 s behind every 10
    {footer}{warning}
    """)
}

const three_priced = `
  {
    "route": {"stops": 4, "riders_per_hour": 120, "cars_per_hour": 60},
    "plans": [
      {"name": "today", "headway_minutes": 10, "capacity": 30, "cost_per_trip": 150},
      {"name": "every 6", "headway_minutes": 6, "capacity": 30, "cost_per_trip": 150},
      {"name": "bigger buses", "headway_minutes": 10, "capacity": 60, "cost_per_trip": 260}
    ]
  }
  `

test "a time limit that isn't reached changes nothing" with scenarios {
  expect_table("--time-limit 60", three_priced, """
    plan          days      average wait  verdict
    every 6        300   184.12 ± 0.60 s  best
    bigger buses   300   304.64 ± 0.72 s  retired: 120.52 ± 0.88 s behind every 6
    today          300  362.53 ± 30.56 s  retired: 178.41 ± 30.28 s behind every 6
    {footer}
    """)
}

test "the longest time limit changes nothing in a table by cost" with scenarios {
  expect_table("--time-limit 1000000 --by-cost --precision 25 -j 3", three_priced, """
    plan          trips   cost  days      average wait  verdict
    today            96  14400   600  368.17 ± 24.73 s  best for its cost
    every 6         160  24000   300   184.12 ± 0.60 s  best for its cost: 178.41 ± 30.28 s ahead of today
    bigger buses     96  24960   300   304.64 ± 0.72 s  retired: 120.52 ± 0.88 s behind every 6
    {footer}
    """)
}

const repainted = `
  {
    "route": {"stops": 4, "riders_per_hour": 120, "cars_per_hour": 60},
    "plans": [
      {"name": "today", "headway_minutes": 8},
      {"name": "new paint", "headway_minutes": 8},
      {"name": "cut to 15", "headway_minutes": 15}
    ]
  }
  `

test "a time limit with decimals changes nothing if the budget runs out first" with scenarios {
  expect_table("--time-limit 30.5 --budget 450 -j 1", repainted, """
    plan       days     average wait  verdict
    today       450  244.17 ± 0.43 s  too close to call
    new paint   450  244.17 ± 0.43 s  too close to call
    cut to 15   300  456.17 ± 1.16 s  retired: 212.04 ± 1.28 s behind today
    {footer}
    """)
}

const shuttles = `
  {
    "route": {"stops": 4, "riders_per_hour": 120, "cars_per_hour": 60},
    "plans": [
      {"name": "shuttle", "headway_minutes": 1.92, "cost_per_trip": 10},
      {"name": "slower shuttle", "headway_minutes": 2.56, "cost_per_trip": 10}
    ]
  }
  `

test "a distant time limit changes nothing while nearly all the workers are waiting"
    with scenarios {
  expect_table(
    "--time-limit 600 --by-cost --budget 40 -j 256 --lead 1",
    shuttles,
    """
      plan            trips  cost  days    average wait  verdict
      slower shuttle    375  3750    40  80.27 ± 0.37 s  best for its cost
      shuttle           500  5000    40  61.42 ± 0.32 s  best for its cost: 18.86 ± 0.47 s ahead of slower shuttle
      {footer}{warning}
      """,
    "STET_CORES=256",
  )
}

// Computing takes no simulated time, so only a limit that's under a microsecond is ever reached.
test "out of time, the exit code is 4, and all that's known goes to standard error" with scenarios {
  with_tool(() => {
    stderr = """
      busrace: out of time after 0 of at most 5000 days, with 2 plans unfinished
      plan         days  average wait  verdict
      hourly          0       unknown  unfinished
      half-hourly     0       unknown  unfinished
      days: 0 counted, 0 discarded, 0 canceled

      """
    expect run_command("village --time-limit 1e-9 --effort -j 3")
      == CommandResult { exit_code: 4, stderr }
  })
}

test "there are as many threads as were asked for, unless a time limit finds too few cores" {
  expect thread_count(256, 4, false) == 256 and thread_count(256, 4, true) == 4
  expect thread_count(3, 4, each(false, true)) == 3
  expect thread_count(none, 4, each(false, true)) == 4
}

// The small buses overflow on busy days, so their average rider waits longer than the large ones'.
const small_or_large = `
  {
    "route": {"stops": 6, "riders_per_hour": 300, "cars_per_hour": 300},
    "plans": [
      {"name": "small", "headway_minutes": 10, "capacity": 58},
      {"name": "large", "headway_minutes": 14, "capacity": 200}
    ]
  }
  `

test "every day weighs the same, however busy it is, and the table says so" with scenarios {
  expect_table("--budget 200 --confidence 50", small_or_large, """
    plan   days      average wait  verdict
    small   200  397.26 ± 19.12 s  best, but the budget ran out short of the precision
    large   200   430.27 ± 0.49 s  retired: 33.01 ± 18.86 s behind small
    {footer.replace("95%", "50%")}{warning}
    """)
}

const lane_or_jam = `
  {
    "route": {"stops": 2, "riders_per_hour": 100, "cars_per_hour": 2000},
    "plans": [
      {"name": "lane", "headway_minutes": 10, "bus_lane": true},
      {"name": "jam", "headway_minutes": 9.9}
    ]
  }
  `

test "a jam that only lengthens rides counts for nothing, and the table says so" with scenarios {
  expect_table("", lane_or_jam, """
    plan  days     average wait  verdict
    jam    300  301.93 ± 0.81 s  best
    lane   300  305.10 ± 0.89 s  retired: 3.17 ± 1.23 s behind jam
    {footer}
    """)
}

// Plan a has a bus at 07:04, and 25 peak headways later, one at exactly 09:00.
const due_at_nine = `
  {
    "route": {"stops": 4, "riders_per_hour": 120, "cars_per_hour": 60},
    "plans": [
      {"name": "a", "headway_minutes": 8, "peak_headway_minutes": 4.64, "cost_per_trip": 150},
      {"name": "b", "headway_minutes": 10, "cost_per_day": 21200}
    ]
  }
  `

test "a bus that's due as a rush hour ends doesn't cost its plan another trip" with scenarios {
  expect_table("--by-cost", due_at_nine, """
    plan  trips   cost  days     average wait  verdict
    a       141  21150   300  202.35 ± 0.60 s  best for its cost
    b        96  21200   300  304.63 ± 0.68 s  retired: 102.28 ± 0.92 s behind a
    {footer}
    """)
}

const due_at_changes = `
  {
    "route": {"stops": 4, "riders_per_hour": 120, "cars_per_hour": 60},
    "plans": [
      {"name": "14 an hour", "headway_minutes": 10, "peak_headway_minutes": 4.285714285714286,
       "cost_per_trip": 150},
      {"name": "17 an hour", "headway_minutes": 10, "peak_headway_minutes": 3.5294117647058822,
       "cost_per_trip": 150},
      {"name": "due at six", "headway_minutes": 10, "peak_headway_minutes": 1.92,
       "cost_per_trip": 150},
      {"name": "due at four", "headway_minutes": 3.36, "peak_headway_minutes": 35,
       "cost_per_trip": 150},
      {"name": "just inside", "headway_minutes": 8, "peak_headway_minutes": 4.6399999,
       "cost_per_trip": 150}
    ]
  }
  `

test "a bus that's due as any headway changes adds no trip, unless it's earlier" with scenarios {
  expect_table("--by-cost --budget 300", due_at_changes, """
    plan         trips   cost  days      average wait  verdict
    14 an hour     128  19200   300   231.37 ± 0.58 s  best for its cost
    17 an hour     140  21000   300   221.89 ± 0.60 s  best for its cost: 9.48 ± 0.24 s ahead of 14 an hour
    just inside    142  21300   300   201.31 ± 0.45 s  too close to call with due at six: 20.58 ± 0.67 s ahead of 17 an hour
    due at six     197  29550   300   201.97 ± 0.63 s  too close to call with just inside: 0.67 ± 0.67 s behind just inside
    due at four    221  33150   300  806.02 ± 32.88 s  retired: 604.72 ± 32.85 s behind just inside
    {footer}
    """)
}

const at_or_after_nine = `
  {
    "route": {"stops": 4, "riders_per_hour": 120, "cars_per_hour": 60},
    "plans": [
      {"name": "due at nine", "headway_minutes": 8, "peak_headway_minutes": 4.64},
      {"name": "just after", "headway_minutes": 8, "peak_headway_minutes": 4.6400001}
    ]
  }
  `

test "a bus that's due at 09:00 gives the waits of one that's due just after" with scenarios {
  expect_table("--budget 400", at_or_after_nine, """
    plan         days     average wait  verdict
    due at nine   400  202.26 ± 0.38 s  too close to call
    just after    400  202.26 ± 0.38 s  too close to call
    {footer}
    """)
}

test "the help gives every option, with its range and its default" with scenarios {
  stdout = """
    usage: busrace [options] STUDY
    Compares the bus plans in a JSON study file, or in standard input if STUDY is -.
      --budget N       the most days to simulate for one plan (at least 2) (5000 by default)
      --min-days N     no plan stops sooner, unless the budget is smaller (at least 2) (300 by default)
      --checkpoint N   compare the plans after every N days (at least 2) (100 by default)
      --confidence N   how sure verdicts must be, in percent, at least 50 and below 100 (95 by default)
      --precision N    the last plan left stops at this margin, in seconds (10 by default)
      --tolerance N    no plan is retired for a smaller gap, in seconds (1 by default)
      --by-cost        find the best plan at each cost, which every plan must give
      --time-limit N   after N seconds, say how far the run got and exit with 4
      --seed N         chooses the simulated days (1 by default)
      -j, --threads N  workers, by default one a core, and no more with --time-limit (1 to 256)
      --lead N         how many days workers may run ahead, by default 4 per thread (at least 1)
      --effort         say on standard error how much work was wasted
      -h, --help

    """
  with_tool(() => { expect run_command("--help") == CommandResult { stdout } })
}
