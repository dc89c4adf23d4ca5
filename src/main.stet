// busrace STUDY [OPTIONS]
import cli
import cores
import io
import json
import ./costs { Pricing, Unpriced }
import ./judge { Days, Judge, Percent, Rules, Seconds }
import ./race { Effort, Lead, Race }
import ./report
import ./study { Study }
import ./workers { Threads }

// This is enough to keep every thread busy with one plan, while a slow day holds up the count.
const default_lead_per_thread = 4

type TimeLimit = F64 where 0.0 < it <= 1_000_000.0, "must be above 0 and at most 1000000"

// Compares the bus plans in a JSON study file, or in standard input if STUDY is -.
data Options {
  file: cli.FileOrDash,
  budget: Days = 5000,         // the most days to simulate for one plan
  min_days: Days = 300,        // no plan stops sooner, unless the budget is smaller
  checkpoint: Days = 100,      // compare the plans after every N days
  confidence: Percent = 95.0,  // how sure verdicts must be, in percent, at least 50 and below 100

  // the last plan left, or with --by-cost a best one, stops at this margin, in seconds
  precision: Seconds = 10.0,
  tolerance: Seconds = 1.0,  // no plan is retired for a smaller gap, in seconds
  by_cost: Bool,             // find the best plan at each cost, which every plan must give
  time_limit: TimeLimit?,    // after N seconds, say how far the run got and exit with 4
  seed: u64 = 1,             // chooses the simulated days
  threads: Threads?,         // workers, by default one a core, and no more with --time-limit
  lead: Lead?,               // how many days workers may run ahead, by default 4 per thread
  effort: Bool,              // say on standard error how much work was wasted
}

Options is cli.Cli { file as "STUDY", threads as "-j --threads" }

// For a number that it can't read, `cli` suggests 0.5, which is no confidence.
fn reworded(take e: cli.Error) -> cli.Error {
  if e.reason is not :bad_float or "{e.name}" != "--confidence" { return e }
  cli.invalid("busrace", "--confidence: must be in percent, at least 50 and below 100")
}

// A worker only notices a deadline between slices of work, and one can take tens of milliseconds.
// Workers that shared a core would finish theirs one after another, and do no more work for it.
fn thread_count(asked: Threads?, core_count: Threads, has_deadline: Bool) -> Threads {
  threads = asked else core_count
  if has_deadline { min(threads, core_count) } else { threads }
}

fn Options.rules(self) -> Rules {
  Rules {
    budget: @budget,
    min_days: @min_days,
    interval: @checkpoint,
    confidence: @confidence,
    precision: @precision,
    tolerance: @tolerance,
  }
}

type Input { study: Study, pricing: Pricing, deadline: MonotonicTime? }

// The time limit counts from when the study has been read, so it covers checking and pricing it.
fn read_input(options: Options) -> Input {
  source = io.reader_or_stdin(options.file.path()).read_all()
  deadline = options.time_limit.map(limit => {
    Clock.monotonic() + (Duration.from_float_seconds(limit) else panic("the limit is in range"))
  })

  subject = study.parse(source)
  pricing = if options.by_cost {
    costs.of_plans(subject.plans)
  } else {
    costs.ignored(subject.plans)
  }

  Input { study: subject, pricing, deadline }
}

fn run_race(options: Options, input: Input) -> Race {
  threads = thread_count(options.threads, cores.count(), input.deadline is not none)
  lead = options.lead else (default_lead_per_thread * threads)
  race = Race(options.rules(), input.pricing.costs, lead, input.deadline)
  workers.run(race, input.study, options.seed, threads)
}

// Standard output only gets a table that's the same on any number of threads.
fn print_table(judge: Judge, input: Input) {
  table = report.render(judge, input.study.plans.map(plan => plan.name), input.pricing.trips)
  if judge.has_all_verdicts() {
    io.with_stdout(add => add(table))
  } else {
    io.print_error("busrace: out of time {report.progress(judge)}\n{table.trim_end()}")
  }
}

fn print_effort(effort: Effort) {
  io.print_error(
    "days: {effort.counted} counted, {effort.discarded} discarded, {effort.canceled} canceled"
  )
}

fn main() -> u8 {
  options = cli.read<Options>("busrace") catch e { return cli.report(reworded(e)) }
  input = read_input(options) catch e {
    return match e {
      io.Error(problem) => io.report(2, "busrace: {problem}")
      json.Error(problem) => io.report(2, "busrace: invalid study: {problem}")
      Unpriced(plan) =>
        io.report(2, "busrace: --by-cost needs a cost_per_trip or cost_per_day for {plan.name}")
    }
  }

  finished = run_race(options, input)
  print_table(finished.judge, input) catch e {
    return io.report(3, "busrace: the output is incomplete: {e}")
  }

  if options.effort { print_effort(finished.effort()) }
  if finished.judge.has_all_verdicts() { 0 } else { 4 }
}
