// The options and studies that the command refuses, and what it says of each.
import server/scenarios { CommandResult, run_command }
import /src/main { with_tool }

fn expect_refusal(arguments: Str, message: Str, input: Str = "") {
  with_tool(() => {
    expect run_command(arguments, input: input)
      == CommandResult { exit_code: 2, stderr: "busrace: {message}\n" }
  })
}

test "an option that's out of its range, or isn't a number, is refused" with scenarios {
  (option, message) = each(
    ("-j 0", "--threads must be 1 to 256"),
    ("--lead 0", "--lead must be at least 1"),
    ("--budget 1", "--budget must be at least 2"),
    ("--min-days 1", "--min-days must be at least 2"),
    ("--min-days 2.5", "--min-days has to be an integer"),
    ("--tolerance -0.5", "--tolerance: must be 0 or more"),
    ("--tolerance nan", "--tolerance has to be a number, such as 0.5 or 1e-8"),
  )

  expect_refusal("village {option}", "{message} (see --help)")
}

test "a time limit that's out of its range is refused" with scenarios {
  expect_refusal(
    "village --time-limit {each("0", "-1", "1000000.5")}",
    "--time-limit: must be above 0 and at most 1000000 (see --help)",
  )
}

test "a time limit that isn't a number is refused" with scenarios {
  expect_refusal(
    "village --time-limit {each("soon", "nan", "inf", "5s")}",
    "--time-limit has to be a number, such as 0.5 or 1e-8 (see --help)",
  )
}

const bad_confidence = "--confidence: must be in percent, at least 50 and below 100 (see --help)"

test "a confidence that's a fraction, under a half or certain is refused" with scenarios {
  expect_refusal("village --confidence {each("0.95", "49.9", "100")}", bad_confidence)
}

test "a confidence that can't be read is refused with its range" with scenarios {
  expect_refusal("village --confidence={each("1e999", "-inf", "nan", "95%")}", bad_confidence)
}

type Tenths = Int where -10 <= it <= 1100

test "a table is only printed for a confidence from 50 to under 100, and says which" (
  tenths: Tenths,
) with scenarios {
  confidence = F64(tenths) / 10.0
  with_tool(() => {
    outcome = run_command("village --budget 2 --confidence {confidence}")
    expect outcome.exit_code == if 500 <= tenths < 1000 { 0 } else { 2 }
    expect outcome.stdout.contains(" {confidence}% confidence.") == (outcome.exit_code == 0)
    expect outcome.stderr.contains("percent") == (outcome.exit_code == 2)
  })
}

test "a study that's missing, or isn't JSON, is refused" with scenarios {
  (file, message) = each(
    ("x", `"x": no such file or folder`),
    ("-", "invalid study: must be JSON, but ends too soon"),
  )
  expect_refusal(file, message, `{`)
}

const same_names = `
  {
    "route": {"stops": 3, "riders_per_hour": 30, "cars_per_hour": 0},
    "plans": [
      {"name": "today", "headway_minutes": 10},
      {"name": "today ", "headway_minutes": 8}
    ]
  }
  `

test "two plans whose names only differ by a space are refused" with scenarios {
  expect_refusal("-", "invalid study: two plans have the same name", same_names)
}

const misspelled = `
  {
    "route": {"stops": 3, "riders_per_hour": 30, "cars_per_hour": 0},
    "plans": [
      {"name": "today", "headway_minutes": 10, "buslane": true}
    ]
  }
  `

test "a misspelled field is refused by its name" with scenarios {
  expect_refusal(
    "-",
    `invalid study: "plans[0]": line 4: buslane isn't allowed here. Did you mean bus_lane?`,
    misspelled,
  )
}

const negative = `
  {
    "route": {"stops": 3, "riders_per_hour": 30, "cars_per_hour": 0},
    "plans": [
      {"name": "today", "headway_minutes": 10, "cost_per_trip": -1}
    ]
  }
  `

test "a bad cost is refused, even without --by-cost" with scenarios {
  expect_refusal("-", `invalid study: "plans[0].cost_per_trip": must be 0 to 1000000000`, negative)
}

const unpriced = `
  {
    "route": {"stops": 3, "riders_per_hour": 30, "cars_per_hour": 0},
    "plans": [
      {"name": "today", "headway_minutes": 10, "cost_per_day": 0},
      {"name": "unpriced", "headway_minutes": 8},
      {"name": "other", "headway_minutes": 6}
    ]
  }
  `

const needs_cost = "--by-cost needs a cost_per_trip or cost_per_day for"

test "--by-cost names the first plan with no cost" with scenarios {
  expect_refusal("- --by-cost", "{needs_cost} unpriced", unpriced)
}

test "a time limit doesn't hide a missing cost" with scenarios {
  expect_refusal("village --time-limit 600 --by-cost", "{needs_cost} hourly")
}
