// The threads. They last for the whole run, and share one Race behind a lock. There's no thread in
// charge: whoever reports a day's last result also counts that day.
import cores
import tasks
import ./lane { Wait }
import ./race { Job, Race }
import ./simulation { Conditions, Day }
import ./study { Study }
import ./sweep { Sweep }

// The upper limit is the runtime's.
pub type Threads = Int where 1 <= it <= 256

// How much work a worker does before it asks whether its day is still wanted. That takes the lock,
// so it's about a tenth of a millisecond's worth.
const steps_between_checks = 80_000

const day_counted = tasks.Notify.new()

locked port Dispatch = Dispatcher { next_order, is_wanted, report, outcome }

type Dispatcher { race: Race }
type Order = run(Job) | stop

// Returns none if the worker has to wait for someone else's result.
fn Dispatcher.next_order(edit self) -> Order? {
  if @race.is_over() { :stop } else { :run(try @race.hand_out()) }
}

fn Dispatcher.is_wanted(self, job: Job) -> Bool { @race.is_wanted(job) }

// Only counting a day can make room for more jobs, or end the race.
fn Dispatcher.report(edit self, job: Job, wait: Wait) {
  days = @race.judge.days
  @race.report(job, wait)
  if @race.judge.days > days { day_counted.wake_all() }
}

fn Dispatcher.outcome(self) -> Race { @race }

// Runs the race to its end, and returns it.
pub fn run(
  take race: Race,
  study: Study,
  seed: u64,
  threads: Threads,
  slice_steps: Size = steps_between_checks,
) -> Race {
  with Dispatch = Dispatcher { race } {
    cores.each(threads, _ => {
      while day_counted.wait_for_item(() => Dispatch.next_order()) is :ok(:run(job)) {
        run_job(job, study, seed, slice_steps)
      }
    })

    Dispatch.outcome()
  }
}

// Drops the day partway through if its plan stops meanwhile.
fn run_job(job: Job, study: Study, seed: u64, slice_steps: Size) {
  var sweep = Sweep(Conditions(study.route, seed, job.day), [study.plans[job.plan]])
  while not sweep.advance(slice_steps) {
    if not Dispatch.is_wanted(job) { return }
  }

  if sweep.average_wait(0) is some(wait) { return Dispatch.report(job, wait) }
  run_plainly(job, Day(study.route, study.plans[job.plan], seed, job.day), slice_steps)
}

fn run_plainly(job: Job, take day: Day, slice_steps: Size) {
  loop {
    if day.advance(slice_steps) is some(wait) { return Dispatch.report(job, wait) }
    if not Dispatch.is_wanted(job) { return }
  }
}
