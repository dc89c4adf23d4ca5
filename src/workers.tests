import sim
import ./judge { Judge, Rules }
import ./study { Plan, Route }

const rules = Rules { budget: 9, interval: 4, confidence: 50.0, precision: 1.0 }
const seed = 5

const village = Study {
  route: Route { stops: 2, riders_per_hour: 2, cars_per_hour: 4 },
  plans: [
    Plan { name: "hourly", headway_minutes: 60.0 },
    Plan { name: "rare", headway_minutes: 600.0 },
    Plan { name: "hourly too", headway_minutes: 60.0 },
  ],
}

// The plain version has no threads, lanes or slices.
fn judged_in_order() -> Judge {
  var judge = Judge(rules, village.plans.size)
  while not judge.is_over() {
    var waits = List<Wait?>()
    for number, plan in village.plans {
      var day = Day(village.route, plan, seed, judge.days)
      waits.push(if judge.is_racing(number) { day.advance(1_000_000) } else { none })
    }

    judge.count_day(waits)
  }

  judge
}

test "workers reach the plain version's verdicts, however they interleave" {
  race = Race(rules, 3, each(1, 3))
  finished = simulate(only: [], () => run(race, village, seed, 4, slice_steps: 50))
  expect finished.judge == judged_in_order()
  expect finished.judge.standings.map(standing => standing.days) == [9, 4, 9]
}

test "one worker wastes nothing" {
  effort = run(Race(rules, 3, 5), village, seed, 1).effort()
  expect (effort.counted, effort.discarded, effort.unfinished) == (22, 0, 0)
}

test "a day that's running when its plan is retired is dropped after one slice" {
  var race = Race(rules, 2, 5), jobs = List<Job>()
  while race.hand_out() is some(job) { jobs.push(job) }
  for job in jobs[..8] { race.report(job, job.plan) }

  with Dispatch = Dispatcher { race } {
    if each(true, false) {
      run_job(jobs[9], village, seed, 10)
    } else {
      run_plainly(jobs[9], Day(village.route, village.plans[1], seed, 4), 10)
    }

    expect Dispatch.is_wanted.calls.size == 1
    expect Dispatch.report never called
  }
}
