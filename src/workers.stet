// The threads. They last for the whole run, and share one Race behind a lock. There's no thread in
// charge: whoever reports a day's last result also counts that day.
import cores
import tasks
import ./lane { Wait }
import ./race { Job, Race }
import ./simulation { Conditions, Day }
import ./study { Study }
import ./sweep { Sweep }

// The upper limit is the runtime's.
pub type Threads = Int where 1 <= it <= 256

// How much work a worker does before it asks whether its day is still wanted. That takes the lock,
// so it's about a tenth of a millisecond's worth.
const steps_between_checks = 80_000

// Each plan in a batch takes memory, and beyond this many, sharing the cars saves little more.
const most_plans_in_batch = 16

const day_counted = tasks.Notify.new()

locked port Dispatch = Dispatcher { next_order, is_wanted, report, outcome }

type Dispatcher { race: Race, threads: Threads }

// A batch of jobs is the same day of several plans.
type Order = run(List<Job>) | stop

// Returns none if the worker has to wait for someone else's result.
fn Dispatcher.next_order(edit self) -> Order? {
  if @race.is_over() { return :stop }

  first = try @race.hand_out()
  size = @batch_size()
  var batch: List<Job> = [first]
  for plan in first.plan + 1..@race.judge.standings.size {
    if batch.size == size { break }
    job = Job { plan, day: first.day }
    if @race.hand_out_if_next(job) { batch.push(job) }
  }

  :run(batch)
}

// If there are fewer days in reach than threads, a day's plans are split among several of them.
fn Dispatcher.batch_size(self) -> Int {
  racing = @race.judge.standings.count(standing => standing.is_racing())
  threads_per_day = @threads.ceil_div(@race.days_in_reach())
  min(racing.ceil_div(threads_per_day), most_plans_in_batch)
}

fn Dispatcher.is_wanted(self, job: Job) -> Bool { @race.is_wanted(job) }

// Only counting a day can make room for more jobs, or end the race.
fn Dispatcher.report(edit self, job: Job, wait: Wait) {
  days = @race.judge.days
  @race.report(job, wait)
  if @race.judge.days > days { day_counted.wake_all() }
}

fn Dispatcher.outcome(self) -> Race { @race }

// Runs the race to its end, and returns it.
pub fn run(
  take race: Race,
  study: Study,
  seed: u64,
  threads: Threads,
  slice_steps: Size = steps_between_checks,
) -> Race {
  with Dispatch = Dispatcher { race, threads } {
    cores.each(threads, _ => {
      while day_counted.wait_for_item(() => Dispatch.next_order()) is :ok(:run(batch)) {
        run_batch(batch, study, seed, slice_steps)
      }
    })

    Dispatch.outcome()
  }
}

// Drops a plan's day partway through if that plan stops meanwhile.
fn run_batch(batch: [Job], study: Study, seed: u64, slice_steps: Size) {
  conditions = Conditions(study.route, seed, batch[0].day)
  plans = batch.map(job => study.plans[job.plan])
  waits: List<Wait?> = if sweep.suits(conditions, plans) {
    run_sweep(batch, Sweep(conditions, plans), slice_steps)
  } else {
    List.filled(batch.size, none)
  }

  for at, job in batch {
    if waits[at] is some(wait) {
      Dispatch.report(job, wait)
    } else if Dispatch.is_wanted(job) {
      run_plainly(job, Day(study.route, study.plans[job.plan], seed, job.day), slice_steps)
    }
  }
}

// Returns none for each job that was dropped, or that the sweep gave up on.
fn run_sweep(batch: [Job], take day: Sweep, slice_steps: Size) -> List<Wait?> {
  while not day.advance(slice_steps) {
    for at, job in batch {
      if not Dispatch.is_wanted(job) { day.cancel(at) }
    }
  }

  List.filled_by(batch.size, at => day.average_wait(at))
}

fn run_plainly(job: Job, take day: Day, slice_steps: Size) {
  loop {
    if day.advance(slice_steps) is some(wait) { return Dispatch.report(job, wait) }
    if not Dispatch.is_wanted(job) { return }
  }
}
