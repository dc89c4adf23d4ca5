import random
import sim
import tasks
import ./helpers { judged }

const rules = Rules {
  budget: 25,
  min_days: 2,
  interval: 6,
  confidence: 50.0,
  precision: 0.3,
  tolerance: 0.0,
}

fn Race.hand_out_all(edit self) -> List<Job> {
  var jobs = List<Job>()
  while @hand_out() is some(job) { jobs.push(job) }
  jobs
}

test "one slow day holds every plan within the lead" {
  var race = Race(rules, [0; 2], 2)
  jobs = race.hand_out_all()
  expect jobs.map(job => (job.plan, job.day)) == [(0, 0), (1, 0), (0, 1), (1, 1)]

  for job in jobs[1..] { race.report(job, 1000) }
  expect race.judge.days == 0 and race.hand_out() is none

  race.report(jobs[0], 9000)
  expect race.judge.days == 2 and race.hand_out() == Job { plan: 0, day: 2 }
}

test "a job that's asked for is only handed out if it's next, and within the lead" {
  var race = Race(rules, [0; 2], 2)
  asked = [(1, 1), (1, 0), (1, 0), (1, 1), (1, 2), (0, 0)]
  given = asked.map(((plan, day)) => race.hand_out_if_next(Job { plan, day }))
  expect given == [false, true, false, true, false, true]
  expect race.hand_out_all() == [Job { plan: 0, day: 1 }]
}

test "no day past the budget is handed out" {
  var race = Race(rules, [0; 1], 1000)
  expect race.hand_out_all().size == 25
}

test "a retired plan's surplus days are unwanted, and don't count if they finish anyway" {
  var race = Race(rules, [0; 2], 8)
  jobs = race.hand_out_all()
  for job in jobs[..12] { race.report(job, job.day * 9000 + job.plan) }
  expect jobs[12..].map(job => race.is_wanted(job)) == [true, false, true, false]

  race.report(jobs[13], 0)
  expect race.effort() == Effort { counted: 12, discarded: 1, canceled: 3 }
  expect race.hand_out_all().map(job => job.plan) == [0; 6]
}

test "a plan that stops as best for its cost has its surplus days unwanted, and a cheaper goes on" {
  var race = Race(rules, [1, 2], 8)
  jobs = race.hand_out_all()
  for job in jobs[..12] { race.report(job, [90_000 + job.day * 1000, 1000][job.plan]) }
  expect race.judge.standings[1].status == :best(true)
  expect jobs[12..].map(job => race.is_wanted(job)) == [true, false, true, false]
  expect race.hand_out_all().map(job => job.plan) == [0; 6]
}

test "from the deadline on, nothing is handed out, wanted or counted" {
  var race = Race(rules, [0; 1], 9, Clock.monotonic() + 5s)
  jobs = List.filled_by(3, _ => race.hand_out() else panic("there's room"))

  _ = tasks.sleep(4s)
  race.check_time()
  race.report(jobs[0], 1000)
  expect race.judge.days == 1 and not race.is_over()

  _ = tasks.sleep(1s)
  race.check_time()
  expect race.is_over() and not race.judge.has_all_verdicts() and not race.is_wanted(jobs[2])
  expect race.hand_out() is none and not race.hand_out_if_next(Job { plan: 0, day: 3 })

  race.report(jobs[1], 1000)
  expect race.effort() == Effort { counted: 1, discarded: 1, canceled: 1 }
}

test "the deadline cuts short the counting of days that a slow one held up" {
  start = Clock.monotonic()
  var race = Race(rules, [0; 1], 5, start + 2s)
  jobs = race.hand_out_all()
  for job in jobs[1..] { race.report(job, 1000) }

  for seconds in 0..3 { Clock.monotonic.answer_next(start + seconds * 1s) }
  race.report(jobs[0], 1000)
  expect race.is_over() and race.effort() == Effort { counted: 2, discarded: 3, canceled: 0 }
}

type Handicaps = List<u8> where 1 <= it.size <= 5
type Few = Int where 1 <= it <= 12

// A table of waits by day and plan. The handicaps are near the noise, so some plans separate.
fn wait_table(handicaps: Handicaps, seed: u32) -> List<List<Wait>> {
  var rng = random.new(seed)
  List.filled_by(rules.budget, _ => handicaps.map(handicap => Int(handicap) * 8 + rng.below(1000)))
}

// The costs are all the same, or else the plans with shorter waits tend to cost more.
fn each_costing(handicaps: Handicaps) -> List<Cost> {
  step = each(0, 1)
  handicaps.map(handicap => step * (9 - Int(handicap) / 32))
}

// `pick` chooses which of the running jobs finishes next.
fn raced(
  waits: [List<Wait>],
  costs: [Cost],
  workers: Few,
  lead: Few,
  pick: fn([Job]) -> Int,
) -> Race {
  var race = Race(rules, costs, lead), running = List<Job>()
  while not race.is_over() {
    while running.size < workers and race.hand_out() is some(job) { running.push(job) }
    job = running.remove(pick(running))
    race.report(job, waits[job.day][job.plan])
  }

  race
}

test "any order of finishing gives the plain version's verdicts" (
  handicaps: Handicaps,
  seed: u32,
  workers: Few,
  lead: Few,
) {
  waits = wait_table(handicaps, seed)
  costs = each_costing(handicaps)
  race = raced(waits, costs, workers, lead, running => Sim.below(running.size))
  expect race.judge == judged(rules, costs, (plan, day) => waits[day][plan])
  expect race.effort().discarded + race.effort().canceled < handicaps.size * lead
}

test "the verdicts are the plain version's even if the shortest waits always finish first" (
  handicaps: Handicaps,
  seed: u32,
) {
  waits = wait_table(handicaps, seed)
  costs = each_costing(handicaps)
  race = raced(waits, costs, 12, 12, running => {
    running.find_min_by(job => waits[job.day][job.plan]) else panic("the race is stuck")
  })

  expect race.judge == judged(rules, costs, (plan, day) => waits[day][plan])
}
