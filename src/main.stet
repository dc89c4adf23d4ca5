// busrace STUDY [OPTIONS]
import cli
import cores
import io
import ./costs { Cost }
import ./judge { Days, Percent, Rules, Seconds }
import ./race { Lead, Race }
import ./report
import ./study
import ./timetable
import ./workers { Threads }

// This is enough to keep every thread busy with one plan, while a slow day holds up the count.
const default_lead_per_thread = 4

type TimeLimit = F64 where 0.0 < it <= 1_000_000.0, "must be above 0 and at most 1000000"

// Compares the bus plans in a JSON study file, or in standard input if STUDY is -.
data Options {
  file: cli.FileOrDash,
  budget: Days = 5000,         // the most days to simulate for one plan
  min_days: Days = 300,        // no plan stops sooner, unless the budget is smaller
  checkpoint: Days = 100,      // compare the plans after every N days
  confidence: Percent = 95.0,  // how sure verdicts must be, in percent, at least 50 and below 100
  precision: Seconds = 10.0,   // the last plan left stops at this margin, in seconds
  tolerance: Seconds = 1.0,    // no plan is retired for a smaller gap, in seconds
  by_cost: Bool,               // find the best plan at each cost, which every plan must give
  time_limit: TimeLimit?,      // after N seconds, say how far the run got and exit with 4
  seed: u64 = 1,               // chooses the simulated days
  threads: Threads?,           // workers, by default one a core, and no more with --time-limit
  lead: Lead?,                 // how many days workers may run ahead, by default 4 per thread
  effort: Bool,                // say on standard error how much work was wasted
}

Options is cli.Cli { file as "STUDY", threads as "-j --threads" }

// For a number that it can't read, `cli` suggests 0.5, which is no confidence.
fn reworded(take e: cli.Error) -> cli.Error {
  if e.reason is not :bad_float or "{e.name}" != "--confidence" { return e }
  cli.invalid("busrace", "--confidence: must be in percent, at least 50 and below 100")
}

// A worker only notices a deadline between slices of work, and one can take tens of milliseconds.
// Workers that shared a core would finish theirs one after another, and do no more work for it.
fn thread_count(asked: Threads?, core_count: Threads, has_deadline: Bool) -> Threads {
  threads = asked else core_count
  if has_deadline { min(threads, core_count) } else { threads }
}

fn main() -> u8 {
  options = cli.read<Options>("busrace") catch e { return cli.report(reworded(e)) }
  source = io.reader_or_stdin(options.file.path()).read_all() catch e {
    return io.report(2, "busrace: {e}")
  }

  deadline = options.time_limit.map(limit => {
    Clock.monotonic() + (Duration.from_float_seconds(limit) else panic("the limit is in range"))
  })

  subject = study.parse(source) catch e { return io.report(2, "busrace: invalid study: {e}") }

  if options.by_cost
      and subject.plans.first_where(plan => not costs.is_priced(plan)) is some(plan) {
    return io.report(2, "busrace: --by-cost needs a cost_per_trip or cost_per_day for {plan.name}")
  }

  rules = Rules {
    budget: options.budget,
    min_days: options.min_days,
    interval: options.checkpoint,
    confidence: options.confidence,
    precision: options.precision,
    tolerance: options.tolerance,
  }

  threads = thread_count(options.threads, cores.count(), deadline is not none)
  lead = options.lead else (default_lead_per_thread * threads)
  plan_costs: List<Cost> =
    subject.plans.map(plan => if options.by_cost { costs.daily_cost(plan) } else { 0 })
  finished = workers.run(Race(rules, plan_costs, lead, deadline), subject, options.seed, threads)

  names = subject.plans.map(plan => plan.name)
  table = if options.by_cost {
    report.render(finished.judge, names, subject.plans.map(plan => timetable.trips(plan)))
  } else {
    report.render(finished.judge, names)
  }

  // Standard output only gets a table that's the same on any number of threads.
  is_complete = finished.judge.has_all_verdicts()
  if is_complete {
    io.with_stdout(add => add(table)) catch e {
      return io.report(3, "busrace: the output is incomplete: {e}")
    }
  } else {
    io.print_error("busrace: out of time {report.progress(finished.judge)}\n{table.trim_end()}")
  }

  if options.effort {
    effort = finished.effort()
    io.print_error(
      "days: {effort.counted} counted, {effort.discarded} discarded, {effort.canceled} canceled"
    )
  }

  if is_complete { 0 } else { 4 }
}
