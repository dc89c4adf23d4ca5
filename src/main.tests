// These tests run the real main on a simulated machine.
import server/scenarios { CommandResult, run_command }

const village = `
  {
    "route": {"stops": 3, "riders_per_hour": 6, "cars_per_hour": 10},
    "plans": [
      {"name": "hourly", "headway_minutes": 60},
      {"name": "half-hourly", "headway_minutes": 30, "capacity": 20, "bus_lane": true}
    ]
  }
  `

const quick = "--budget 40 --min-days 2 --checkpoint 10 --precision 45"

fn with_tool(scene: fn()) {
  scenarios.run(main, autostart: false, files: [("village", village)], scene)
}

fn refusal(message: Str) -> CommandResult {
  CommandResult { exit_code: 2, stderr: "busrace: {message}\n" }
}

// On such a quiet route, riders wait about half the headway, which is 900 s or 1800 s.
const village_table = """
  plan         days       average wait  verdict
  half-hourly    20   908.76 ± 30.43 s  best
  hourly         10  1747.30 ± 81.75 s  retired: 838.59 ± 97.23 s behind half-hourly

  The margins hold together with about 95% confidence.
  Each gap is measured on matching days. Don't compare averages over different days.
  Rows with under 300 days may have met too few bad ones, so trust them less.

  """

test "the table is the same for any threads and lead" with scenarios {
  options = each("-j 1", "-j 3", "-j 5 --lead 1", "-j 2 --lead 99")
  with_tool(() => {
    expect run_command("village {quick} {options}") == CommandResult { stdout: village_table }
  })
}

test "the study can be piped in, and the effort goes to standard error" with scenarios {
  with_tool(() => {
    expect run_command("- {quick} -j 1 --effort", input: village) == CommandResult {
      stdout: village_table,
      stderr: "days: 30 counted, 0 discarded, 0 canceled\n",
    }
  })
}

test "the seed and the confidence change the numbers" with scenarios {
  option = each("--seed 2", "--confidence 99")
  with_tool(() => {
    expect run_command("village {quick} {option}").stdout.lines()[1] != village_table.lines()[1]
  })
}

test "the precision and the budget say when the last plan stops" with scenarios {
  (options, days, verdict) = each(
    ("--budget 40 --precision 99", "10", "best"),
    ("--budget 35 --precision 1", "35", "best, but the budget ran out short of the precision"),
  )

  with_tool(() => {
    row = copy run_command("village --min-days 2 --checkpoint 10 {options}").stdout.lines()[1]
    expect row.words().get(1) == days and row.ends_with(" s  {verdict}")
  })
}

// Without `simulate`, the first worker would run every day before the others began.
test "with a lead of 1, no day is wasted, however the workers interleave" with scenarios {
  with_tool(() => {
    outcome = simulate(only: [], () => run_command("village {quick} --effort -j 3 --lead 1"))
    expect outcome == CommandResult {
      stdout: village_table,
      stderr: "days: 30 counted, 0 discarded, 0 canceled\n",
    }
  })
}

test "bad options and studies are refused" with scenarios {
  with_tool(() => {
    expect run_command("x") == refusal(`"x": no such file or folder`)
    expect run_command("-", input: `{`) == refusal("invalid study: must be JSON, but ends too soon")
    expect run_command("village -j 0") == refusal("--threads must be 1 to 256 (see --help)")
    expect run_command("village --lead 0") == refusal("--lead must be at least 1 (see --help)")
    expect run_command("village --budget 1") == refusal("--budget must be at least 2 (see --help)")
    expect run_command("village --min-days 1")
      == refusal("--min-days must be at least 2 (see --help)")
    expect run_command("village --min-days 2.5")
      == refusal("--min-days has to be an integer (see --help)")
    expect run_command("village --tolerance -0.5")
      == refusal("--tolerance: must be 0 or more (see --help)")
    expect run_command("village --tolerance nan")
      == refusal("--tolerance has to be a number, such as 0.5 or 1e-8 (see --help)")
    expect run_command("village --confidence 100")
      == refusal("--confidence: must be above 0 and below 100 (see --help)")
  })
}

const footer = """

  The margins hold together with about 95% confidence.
  Each gap is measured on matching days. Don't compare averages over different days.

  """

const warning = "Rows with under 300 days may have met too few bad ones, so trust them less.\n"

fn expect_table(options: Str, input: Str, stdout: Str) {
  with_tool(() => {
    expect run_command("- {options}", input: input) == CommandResult { stdout }
  })
}

// In the long run, the lane is over 4 s ahead.
const lane_or_road = `
  {
    "route": {"stops": 12, "riders_per_hour": 400, "cars_per_hour": 750},
    "plans": [
      {"name": "lane 10", "headway_minutes": 10, "bus_lane": true, "capacity": 110},
      {"name": "road 8", "headway_minutes": 8, "capacity": 110}
    ]
  }
  `

test "comparing more often doesn't retire a plan before it has met bad days" with scenarios {
  expect_table("--checkpoint 20 --budget 500", lane_or_road, """
    plan     days      average wait  verdict
    road 8    500  309.31 ± 29.97 s  too close to call
    lane 10   500   310.34 ± 0.67 s  too close to call
    {footer}
    """)
}

const three_headways = `
  {
    "route": {"stops": 3, "riders_per_hour": 40, "cars_per_hour": 0},
    "plans": [
      {"name": "every 12", "headway_minutes": 12},
      {"name": "every 11", "headway_minutes": 11},
      {"name": "every 10", "headway_minutes": 10}
    ]
  }
  `

test "the first checkpoint is the first multiple from the least number of days" with scenarios {
  expect_table("--min-days 25 --checkpoint 10 --budget 47", three_headways, """
    plan      days     average wait  verdict
    every 10    30  305.21 ± 3.13 s  best
    every 11    30  335.74 ± 4.13 s  retired: 30.53 ± 4.13 s behind every 10
    every 12    30  365.61 ± 4.73 s  retired: 60.40 ± 5.72 s behind every 10
    {footer}{warning}
    """)
}

test "a budget under the least number of days is the only checkpoint" with scenarios {
  expect_table("--budget 250", three_headways, """
    plan      days     average wait  verdict
    every 10   250  304.57 ± 0.92 s  best
    every 11   250  333.88 ± 1.28 s  retired: 29.30 ± 1.51 s behind every 10
    every 12   250  363.71 ± 1.36 s  retired: 59.14 ± 1.64 s behind every 10
    {footer}{warning}
    """)
}

const cash_or_card = `
  {
    "route": {"stops": 2, "riders_per_hour": 40, "cars_per_hour": 0},
    "plans": [
      {"name": "cash", "headway_minutes": 10, "boarding_seconds": 3},
      {"name": "card", "headway_minutes": 10, "boarding_seconds": 2.9995}
    ]
  }
  `

test "a gap that no rider could notice is too close to call" with scenarios {
  // This gap is only larger than its margin at day 100.
  expect_table(each("", "--min-days 2"), cash_or_card, """
    plan  days     average wait  verdict
    card  5000  303.88 ± 0.32 s  too close to call
    cash  5000  303.88 ± 0.32 s  too close to call
    {footer}
    """)
}

test "with no tolerance, any gap that's larger than its margin retires a plan" with scenarios {
  expect_table("--min-days 2 --tolerance 0", cash_or_card, """
    plan  days     average wait  verdict
    card   100  303.22 ± 2.30 s  best
    cash   100  303.22 ± 2.30 s  retired: 0.01 ± 0.00 s behind card
    {footer}{warning}
    """)
}

test "plans that are nearer than the tolerance keep going, while others are retired"
    with scenarios {
  expect_table("--tolerance 45 --budget 450", three_headways, """
    plan      days     average wait  verdict
    every 10   450  304.17 ± 0.81 s  too close to call
    every 11   450  333.65 ± 1.02 s  too close to call
    every 12   300  363.89 ± 1.44 s  retired: 59.42 ± 1.68 s behind every 10
    {footer}
    """)
}

test "the help lists the least number of days and the tolerance, with their defaults"
    with scenarios {
  (option, default) = each(("--min-days N", 300), ("--tolerance N", 1))
  with_tool(() => {
    help = run_command("--help").stdout
    expect help.lines()
      .any(line => line.contains(option) and line.ends_with("({default} by default)"))
  })
}
