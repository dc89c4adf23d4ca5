// These tests run the real main on a simulated machine. They cover its options and threads, and
// those in command/ use the same helpers for the other subjects.
import json
import server/scenarios { CommandResult, run_command }
import ./study { Plan, Route }

const village = `
  {
    "route": {"stops": 3, "riders_per_hour": 6, "cars_per_hour": 10},
    "plans": [
      {"name": "hourly", "headway_minutes": 60},
      {"name": "half-hourly", "headway_minutes": 30, "capacity": 20, "bus_lane": true}
    ]
  }
  `

const quick = "--budget 40 --min-days 2 --checkpoint 10 --precision 45"

pub fn with_tool(scene: fn()) {
  scenarios.run(main, autostart: false, files: [("village", village)], scene)
}

pub const footer = """

  The margins hold together with about 95% confidence.
  Each gap is measured on matching days. Don't compare averages over different days.
  Every day weighs the same, so the average rider may wait longer. Rides aren't compared.

  """

pub const warning = "Rows with under 300 days may have met too few bad ones, so trust them less.\n"

pub fn expect_table(options: Str, input: Str, stdout: Str, variables: Str = "") {
  with_tool(() => {
    expect run_command("{variables} - {options}", input: input) == CommandResult { stdout }
  })
}

// On such a quiet route, riders wait about half the headway, which is 900 s or 1800 s.
const village_table = """
  plan         days       average wait  verdict
  half-hourly    20   908.76 ± 30.43 s  best
  hourly         10  1747.30 ± 81.75 s  retired: 838.59 ± 97.23 s behind half-hourly
  {footer}{warning}
  """

test "the table is the same for any threads and lead" with scenarios {
  options = each("-j 1", "-j 3", "-j 5 --lead 1", "-j 2 --lead 99")
  with_tool(() => {
    expect run_command("village {quick} {options}") == CommandResult { stdout: village_table }
  })
}

test "the study can be piped in, and the effort goes to standard error" with scenarios {
  with_tool(() => {
    expect run_command("- {quick} -j 1 --effort", input: village) == CommandResult {
      stdout: village_table,
      stderr: "days: 30 counted, 0 discarded, 0 canceled\n",
    }
  })
}

test "the seed and the confidence change the numbers" with scenarios {
  option = each("--seed 2", "--confidence 99")
  with_tool(() => {
    expect run_command("village {quick} {option}").stdout.lines()[1] != village_table.lines()[1]
  })
}

test "the precision and the budget say when the last plan stops" with scenarios {
  (options, days, verdict) = each(
    ("--budget 40 --precision 99", "10", "best"),
    ("--budget 35 --precision 1", "35", "best, but the budget ran out short of the precision"),
  )

  with_tool(() => {
    row = copy run_command("village --min-days 2 --checkpoint 10 {options}").stdout.lines()[1]
    expect row.words().get(1) == days and row.ends_with(" s  {verdict}")
  })
}

// Without `simulate`, the first worker would run every day before the others began.
test "with a lead of 1, no day is wasted, however the workers interleave" with scenarios {
  with_tool(() => {
    outcome = simulate(only: [], () => run_command("village {quick} --effort -j 3 --lead 1"))
    expect outcome == CommandResult {
      stdout: village_table,
      stderr: "days: 30 counted, 0 discarded, 0 canceled\n",
    }
  })
}

const close_headways = `
  {
    "route": {"stops": 3, "riders_per_hour": 30, "cars_per_hour": 20},
    "plans": [
      {"name": "every 10.1", "headway_minutes": 10.1},
      {"name": "every 20", "headway_minutes": 20},
      {"name": "every 10", "headway_minutes": 10},
      {"name": "every 10.3", "headway_minutes": 10.3}
    ]
  }
  `

test "one worker wastes no day as plans are retired at different checkpoints" with scenarios {
  stdout = """
    plan        days      average wait  verdict
    every 10     180   303.25 ± 2.22 s  best
    every 10.1   180   306.61 ± 2.37 s  retired: 3.36 ± 3.35 s behind every 10
    every 10.3    60   311.76 ± 4.61 s  retired: 8.62 ± 5.88 s behind every 10
    every 20      20  603.25 ± 12.33 s  retired: 299.25 ± 14.89 s behind every 10
    {footer}{warning}
    """
  with_tool(() => {
    expect run_command(
      "- --min-days 20 --checkpoint 20 --budget 1000 --effort -j 1",
      input: close_headways,
    ) == CommandResult { stdout, stderr: "days: 440 counted, 0 discarded, 0 canceled\n" }
  })
}

// Each headway from 6 to 14 minutes, without a bus lane and with one.
fn eighteen_plans() -> Text {
  var plans = List<Plan>()
  for minutes in 6..=14 {
    plans.push(Plan { name: "every {minutes}", headway_minutes: F64(minutes) })
    plans.push(Plan { name: "every {minutes} lane", headway_minutes: F64(minutes), bus_lane: true })
  }

  json.encode(Study { route: Route { stops: 10, riders_per_hour: 80, cars_per_hour: 200 }, plans })
}

test "more plans than fit in a batch are all compared, on several threads" with scenarios {
  expect_table("--budget 30 -j 3 --lead 2", eighteen_plans(), """
    plan           days     average wait  verdict
    every 6          30  183.76 ± 1.67 s  too close to call
    every 6 lane     30  183.88 ± 1.64 s  too close to call
    every 7          30  213.63 ± 2.52 s  retired: 29.87 ± 2.50 s behind every 6
    every 7 lane     30  213.70 ± 2.38 s  retired: 29.94 ± 2.46 s behind every 6
    every 8 lane     30  243.62 ± 2.51 s  retired: 59.86 ± 2.44 s behind every 6
    every 8          30  243.65 ± 2.43 s  retired: 59.89 ± 2.43 s behind every 6
    every 9          30  273.23 ± 2.40 s  retired: 89.46 ± 2.86 s behind every 6
    every 9 lane     30  273.29 ± 2.48 s  retired: 89.53 ± 2.79 s behind every 6
    every 10 lane    30  303.09 ± 3.19 s  retired: 119.33 ± 3.74 s behind every 6
    every 10         30  303.19 ± 3.29 s  retired: 119.42 ± 3.83 s behind every 6
    every 11         30  333.43 ± 5.02 s  retired: 149.67 ± 5.00 s behind every 6
    every 11 lane    30  333.45 ± 5.01 s  retired: 149.69 ± 4.95 s behind every 6
    every 12         30  366.64 ± 4.75 s  retired: 182.88 ± 4.55 s behind every 6
    every 12 lane    30  366.66 ± 4.68 s  retired: 182.89 ± 4.50 s behind every 6
    every 13         30  391.93 ± 5.58 s  retired: 208.17 ± 5.39 s behind every 6
    every 13 lane    30  392.10 ± 5.45 s  retired: 208.34 ± 5.27 s behind every 6
    every 14 lane    30  426.20 ± 3.80 s  retired: 242.44 ± 4.28 s behind every 6
    every 14         30  426.33 ± 3.83 s  retired: 242.57 ± 4.28 s behind every 6
    {footer}{warning}
    """)
}

test "there are as many threads as were asked for, unless a time limit finds too few cores" {
  expect thread_count(256, 4, false) == 256 and thread_count(256, 4, true) == 4
  expect thread_count(3, 4, each(false, true)) == 3
  expect thread_count(none, 4, each(false, true)) == 4
}

test "the help gives every option, with its range and its default" with scenarios {
  stdout = """
    usage: busrace [options] STUDY
    Compares the bus plans in a JSON study file, or in standard input if STUDY is -.
      --budget N       the most days to simulate for one plan (at least 2) (5000 by default)
      --min-days N     no plan stops sooner, unless the budget is smaller (at least 2) (300 by default)
      --checkpoint N   compare the plans after every N days (at least 2) (100 by default)
      --confidence N   how sure verdicts must be, in percent, at least 50 and below 100 (95 by default)
      --precision N    the last plan left, or with --by-cost a best one, stops at this margin, in seconds (10 by default)
      --tolerance N    no plan is retired for a smaller gap, in seconds (1 by default)
      --by-cost        find the best plan at each cost, which every plan must give
      --time-limit N   after N seconds, say how far the run got and exit with 4
      --seed N         chooses the simulated days (1 by default)
      -j, --threads N  workers, by default one a core, and no more with --time-limit (1 to 256)
      --lead N         how many days workers may run ahead, by default 4 per thread (at least 1)
      --effort         say on standard error how much work was wasted
      -h, --help

    """
  with_tool(() => { expect run_command("--help") == CommandResult { stdout } })
}
