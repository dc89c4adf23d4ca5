// These tests run the real main on a simulated machine. They cover its options and threads, and
// those in command/ use the same helpers for the other subjects.
import server/scenarios { CommandResult, run_command }

const village = `
  {
    "route": {"stops": 3, "riders_per_hour": 6, "cars_per_hour": 10},
    "plans": [
      {"name": "hourly", "headway_minutes": 60},
      {"name": "half-hourly", "headway_minutes": 30, "capacity": 20, "bus_lane": true}
    ]
  }
  `

const quick = "--budget 40 --min-days 2 --checkpoint 10 --precision 45"

pub fn with_tool(scene: fn()) {
  scenarios.run(main, autostart: false, files: [("village", village)], scene)
}

pub const footer = """

  The margins hold together with about 95% confidence.
  Each gap is measured on matching days. Don't compare averages over different days.
  Every day weighs the same, so the average rider may wait longer. Rides aren't compared.

  """

pub const warning = "Rows with under 300 days may have met too few bad ones, so trust them less.\n"

pub fn expect_table(options: Str, input: Str, stdout: Str, variables: Str = "") {
  with_tool(() => {
    expect run_command("{variables} - {options}", input: input) == CommandResult { stdout }
  })
}

// On such a quiet route, riders wait about half the headway, which is 900 s or 1800 s.
const village_table = """
  plan         days       average wait  verdict
  half-hourly    20   908.76 ± 30.43 s  best
  hourly         10  1747.30 ± 81.75 s  retired: 838.59 ± 97.23 s behind half-hourly
  {footer}{warning}
  """

test "the table is the same for any threads and lead" with scenarios {
  options = each("-j 1", "-j 3", "-j 5 --lead 1", "-j 2 --lead 99")
  with_tool(() => {
    expect run_command("village {quick} {options}") == CommandResult { stdout: village_table }
  })
}

test "the study can be piped in, and the effort goes to standard error" with scenarios {
  with_tool(() => {
    expect run_command("- {quick} -j 1 --effort", input: village) == CommandResult {
      stdout: village_table,
      stderr: "days: 30 counted, 0 discarded, 0 canceled\n",
    }
  })
}

test "the seed and the confidence change the numbers" with scenarios {
  option = each("--seed 2", "--confidence 99")
  with_tool(() => {
    expect run_command("village {quick} {option}").stdout.lines()[1] != village_table.lines()[1]
  })
}

test "the precision and the budget say when the last plan stops" with scenarios {
  (options, days, verdict) = each(
    ("--budget 40 --precision 99", "10", "best"),
    ("--budget 35 --precision 1", "35", "best, but the budget ran out short of the precision"),
  )

  with_tool(() => {
    row = copy run_command("village --min-days 2 --checkpoint 10 {options}").stdout.lines()[1]
    expect row.words().get(1) == days and row.ends_with(" s  {verdict}")
  })
}

// Without `simulate`, the first worker would run every day before the others began.
test "with a lead of 1, no day is wasted, however the workers interleave" with scenarios {
  with_tool(() => {
    outcome = simulate(only: [], () => run_command("village {quick} --effort -j 3 --lead 1"))
    expect outcome == CommandResult {
      stdout: village_table,
      stderr: "days: 30 counted, 0 discarded, 0 canceled\n",
    }
  })
}

test "there are as many threads as were asked for, unless a time limit finds too few cores" {
  expect thread_count(256, 4, false) == 256 and thread_count(256, 4, true) == 4
  expect thread_count(3, 4, each(false, true)) == 3
  expect thread_count(none, 4, each(false, true)) == 4
}

test "the help gives every option, with its range and its default" with scenarios {
  stdout = """
    usage: busrace [options] STUDY
    Compares the bus plans in a JSON study file, or in standard input if STUDY is -.
      --budget N       the most days to simulate for one plan (at least 2) (5000 by default)
      --min-days N     no plan stops sooner, unless the budget is smaller (at least 2) (300 by default)
      --checkpoint N   compare the plans after every N days (at least 2) (100 by default)
      --confidence N   how sure verdicts must be, in percent, at least 50 and below 100 (95 by default)
      --precision N    the last plan left stops at this margin, in seconds (10 by default)
      --tolerance N    no plan is retired for a smaller gap, in seconds (1 by default)
      --by-cost        find the best plan at each cost, which every plan must give
      --time-limit N   after N seconds, say how far the run got and exit with 4
      --seed N         chooses the simulated days (1 by default)
      -j, --threads N  workers, by default one a core, and no more with --time-limit (1 to 256)
      --lead N         how many days workers may run ahead, by default 4 per thread (at least 1)
      --effort         say on standard error how much work was wasted
      -h, --help

    """
  with_tool(() => { expect run_command("--help") == CommandResult { stdout } })
}
