import clock { FakeClock }
import sim
import ./costs { Cost }
import ./helpers { judged }
import ./judge { Rules }
import ./study { Plan, Route }

const rules = Rules {
  budget: 9,
  min_days: 2,
  interval: 4,
  confidence: 50.0,
  precision: 1.0,
  tolerance: 0.0,
}

const seed = 5

const village = Study {
  route: Route { stops: 2, riders_per_hour: 2, cars_per_hour: 4 },
  plans: [
    Plan { name: "hourly", headway_minutes: 60.0 },
    Plan { name: "rare", headway_minutes: 600.0 },
    Plan { name: "hourly too", headway_minutes: 60.0 },
  ],
}

// This is busy enough to be swept.
const town = Study { ..village, route: Route { stops: 5, riders_per_hour: 8, cars_per_hour: 120 } }

// A plan's wait on a day, from the plain model and in one slice.
fn wait_in(study: Study, plan: Size, number: Size) -> Wait {
  var day = Day(study.route, study.plans[plan], seed, number)
  day.advance(1_000_000) else panic("the day is short")
}

test "workers reach the plain version's verdicts, however they interleave" {
  race = Race(rules, [0; 3], each(1, 3))
  finished = simulate(only: [], () => run(race, village, seed, 4, slice_steps: 50))
  expect finished.judge == judged(rules, [0; 3], (plan, day) => wait_in(village, plan, day))
  expect finished.judge.standings.map(standing => standing.days) == [9, 4, 9]
}

test "workers that sweep reach the plain version's verdicts" {
  expect sweep.suits(Conditions(town.route, seed, 0), town.plans[..1])
  race = Race(rules, [0; 3], each(1, 3))
  finished = simulate(only: [], () => run(race, town, seed, 2, slice_steps: 3000))
  expect finished.judge == judged(rules, [0; 3], (plan, day) => wait_in(town, plan, day))
}

test "workers reach the plain version's verdicts in a race that's short enough to try many orders" {
  brief = Rules { ..rules, budget: 2 }
  study = Study { ..town, plans: town.plans[..2].list() }
  finished =
    simulate(only: [], () => run(Race(brief, [0; 2], 2), study, seed, 3, slice_steps: 3000))
  expect finished.judge == judged(brief, [0; 2], (plan, day) => wait_in(study, plan, day))
}

test "workers reach the plain version's verdicts when a plan stops as best for its cost" {
  loose = Rules { ..rules, precision: 9000.0 }
  costs: List<Cost> = [5, 1, 6]
  race = Race(loose, costs, each(1, 3))
  finished = simulate(only: [], () => run(race, village, seed, 4, slice_steps: 50))
  expect finished.judge == judged(loose, costs, (plan, day) => wait_in(village, plan, day))
  expect finished.judge.standings.map(standing => standing.days) == [9, 4, 9]
  expect finished.judge.standings[1].status == :best(true)
}

test "one worker wastes nothing" {
  effort = run(Race(rules, [0; 3], 5), village, seed, 1).effort()
  expect (effort.counted, effort.discarded, effort.canceled) == (22, 0, 0)
}

test "a worker takes every plan's day, unless that would leave other workers idle" {
  (lead, batches) = each((3, [3, 3, 3]), (2, [2, 1, 2]), (1, [1, 1, 1]))
  var dispatcher = Dispatcher { race: Race(rules, [0; 3], lead), threads: 3 }
  for size in batches {
    expect dispatcher.next_order() is some(:run(batch)) and batch.plans.size == size
  }
}

test "more plans than fit in a batch are all run, as others retire between them" {
  plans = List.filled_by(19, at => {
    Plan { name: "{at}", headway_minutes: if at % 3 == 1 { 600.0 } else { 60.0 } }
  })

  study = Study { ..village, plans }
  costs: List<Cost> = List.filled(plans.size, 0)
  finished = run(Race(rules, costs, each(1, 5)), study, seed, each(1, 3))
  expect finished.judge == judged(rules, costs, (plan, day) => wait_in(study, plan, day))
  expect finished.judge.standings[..3].map(standing => standing.days) == [9, 4, 9]
}

// Plan 1 is retired, and both plans' day 4 is running.
fn just_after_retirement() -> Dispatcher {
  var race = Race(rules, [0; 2], 5), jobs = List<Job>()
  while race.hand_out() is some(job) { jobs.push(job) }
  for job in jobs[..8] { race.report(job, job.day * 9000 + job.plan) }
  Dispatcher { race, threads: 1 }
}

const wanted = Job { plan: 0, day: 4 }
const unwanted = Job { plan: 1, day: 4 }

test "a day that's running when its plan is retired is dropped after one slice" {
  with Dispatch = just_after_retirement() {
    run_plainly(unwanted, Day(village.route, village.plans[1], seed, 4), 10)
    expect Dispatch.should_continue.calls.size == 1
    expect Dispatch.report never called
  }
}

test "a retired plan's batch is dropped after one slice, and asked about again before a plain run" {
  with Dispatch = just_after_retirement() {
    run_batch(Batch { day: 4, plans: [1] }, town, seed, 10)
    expect Dispatch.should_continue.calls.size == 2
    expect Dispatch.report never called
  }
}

test "the rest of a batch goes on without a retired plan" {
  with Dispatch = just_after_retirement() {
    run_batch(Batch { day: 4, plans: [0, 1] }, town, seed, 10)
    expect Dispatch.report.calls.map(call => call.args.job) == [wanted]
  }
}

test "a day that a sweep gives up on is run plainly" {
  route = Route { stops: 50, riders_per_hour: 1, cars_per_hour: 50 }
  frequent = Study { route, plans: [Plan { name: "a", headway_minutes: 0.1 }] }
  expect sweep.suits(Conditions(route, seed, 4), frequent.plans)

  var day = Day(route, frequent.plans[0], seed, 4)
  with Dispatch = just_after_retirement() {
    run_batch(Batch { day: 4, plans: [0] }, frequent, seed, 100_000)
    expect Dispatch.report.calls[0].args.wait == day.advance(1_000_000)
  }
}

test "a deadline that isn't reached changes nothing, and isn't waited for" {
  start = Clock.monotonic()
  race = Race(rules, [0; 3], 3, start + 1h)
  finished = simulate(only: [], () => run(race, village, seed, 4, slice_steps: 50))
  expect finished.judge == judged(rules, [0; 3], (plan, day) => wait_in(village, plan, day))
    and Clock.monotonic() < start + 1m
}

test "with no deadline, the clock is never read" {
  _ = run(Race(rules, [0; 3], 3), town, seed, 2, slice_steps: 3000)
  expect Clock.monotonic never called
}

// The clock only moves when it's read, by a millisecond each time. With a lead of 1, some of the
// workers are waiting when the time runs out.
test "workers that run out of time all end, with the plain version's figures for that day"
    with Clock = FakeClock { step: 1 } {
  sim.set_max_delay(0s)  // Otherwise the simulation would move the clock too.
  (limit, least_days) = each((0ms, 0), (15ms, 0), (70ms, 1))
  race = Race(rules, [0; 3], each(1, 3), Clock.monotonic() + limit)
  stopped = simulate(only: [], () => run(race, village, seed, 4, slice_steps: 50))
  expect not stopped.judge.has_all_verdicts() and stopped.judge.days >= least_days
  expect stopped.judge
    == judged(rules, [0; 3], (plan, day) => wait_in(village, plan, day), stopped.judge.days)
}

test "a day that's under way at the deadline is dropped, whether it's swept or not"
    with Clock = FakeClock { step: 1 } {
  race = Race(rules, [0; 3], 1, Clock.monotonic() + 4ms)
  effort = run(race, each(village, town), seed, 1, slice_steps: 1).effort()
  expect (effort.counted, effort.discarded, effort.canceled) == (0, 0, 3)
}

test "a worker that's told that the time is up reports no more of its batch" {
  var race = Race(rules, [0; 3], 1, Clock.monotonic())
  while race.hand_out() is not none {}
  race.check_time()
  with Dispatch = Dispatcher { race, threads: 1 } {
    run_batch(Batch { day: 0, plans: [0, 1, 2] }, town, seed, 1_000_000)
    expect Dispatch.report.calls.size == 1
  }
}
