// The threads. They last for the whole run, and share one Race behind a lock. There's no thread in
// charge: whoever reports a day's last result also counts that day.
import cores
import tasks
import ./deadline { has_passed }
import ./lane { Wait }
import ./race { Job, Race }
import ./simulation { Conditions, Day }
import ./study { Study }
import ./sweep { Sweep }

// The upper limit is the runtime's.
pub type Threads = Int where 1 <= it <= 256

// How much work a worker does before it asks whether its day is still wanted. That takes the lock,
// so it's about a tenth of a millisecond's worth. A slice can run far over that, since a call at a
// stop or a junction isn't split.
const steps_between_checks = 80_000

// Workers that were refused an order wait for this. It comes when a day is counted, which makes
// room for more jobs or ends the race, and when the time runs out.
const race_moved_on = tasks.Notify.new()

locked port Dispatch = Dispatcher { next_order, should_continue, report, outcome }

type Dispatcher { race: Race, threads: Threads }

// The same day of several plans.
type Batch { day: Size, plans: List<Size> }
  claim 1 <= @plans.size <= sweep.most_plans
  claim every at, plan in @plans {
    every earlier in 0..at { @plans[earlier] < plan }
  }

fn Batch.job(self, at: Size) -> Job { Job { plan: @plans[at], day: @day } }

type Order = run(Batch) | stop

// What a worker is told when it reports a result.
type Reply = carry_on | out_of_time

// Returns none if the worker has to wait for someone else's result.
fn Dispatcher.next_order(edit self) -> Order? {
  claim (result is some(:stop)) == (@race.is_out_of_time() or (old @race).is_over())
  claim (result is none) == (not @race.is_out_of_time() and (old @race).is_held_up())

  // Whoever finds that the time is up wakes the workers that were told to wait.
  claim @race.is_out_of_time()
    == ((old @race).is_out_of_time() or has_passed(@race.deadline.time) returned true)
  claim if @race.is_out_of_time() and not (old @race).is_out_of_time() { wake_workers called }

  // The order has every job that this hands out, so none is lost, and it has no others.
  claim if result is some(:run(batch)) {
    is_handed_out(old @race, @race, batch.day, batch.plans)
  } else {
    is_handed_out(old @race, @race, 0, [])
  }

  if @race.is_over() { return :stop }

  @race.check_time()
  if @race.is_out_of_time() {
    wake_workers()
    return :stop
  }

  first = try @race.hand_out()
  size = @batch_size()
  var plans: List<Size> = [first.plan]
  for plan in first.plan + 1..@race.judge.standings.size {
    invariant every at, taken in plans {
      taken < plan and every earlier in 0..at { plans[earlier] < taken }
    }

    if plans.size >= size { break }
    if @race.hand_out_if_next(Job { plan, day: first.day }) { plans.push(plan) }
  }

  :run(Batch { day: first.day, plans })
}

// This day was the next for each of these plans, which are racing, and nothing else was handed out.
spec fn is_handed_out(before: Race, after: Race, day: Int, plans: [Size]) -> Bool {
  identical(after.judge, before.judge)
    and (every plan in plans {
      plan < after.judge.standings.size and after.judge.is_racing(plan)
    })
    and every plan in 0..after.judge.standings.size {
      if plans.has(plan) {
        before.days_handed_out(plan) == day and after.days_handed_out(plan) == day + 1
      } else {
        after.days_handed_out(plan) == before.days_handed_out(plan)
      }
    }
}

// If there are fewer days in reach than threads, a day's plans are split among several of them.
fn Dispatcher.batch_size(self) -> Int {
  racing = @race.judge.standings.count(standing => standing.is_racing())
  threads_per_day = @threads.ceil_div(@race.days_in_reach())
  min(racing.ceil_div(threads_per_day), sweep.most_plans)
}

// Whether the job is still wanted, and there's time left for it. This changes nothing, so workers
// can ask side by side. One that drops a job because of the deadline goes on to ask for its next
// order, and that ends the race.
fn Dispatcher.should_continue(self, job: Job) -> Bool {
  claim result
    == (@race.judge.is_racing(job.plan)
      and not @race.is_out_of_time()
      and not (has_passed(@race.deadline.time) returned true))

  @race.is_wanted(job) and not has_passed(@race.deadline.time)
}

fn Dispatcher.report(edit self, job: Job, wait: Wait) -> Reply {
  claim Race.report(_, job, wait) called
  claim (result is :out_of_time) == @race.is_out_of_time()

  // Workers that were told to wait are woken once there's anything else to tell them.
  claim if (old @race).is_held_up() and not @race.is_held_up() { wake_workers called }

  (days, was_out_of_time) = (@race.judge.days, @race.is_out_of_time())
  @race.report(job, wait)
  if @race.judge.days > days or @race.is_out_of_time() != was_out_of_time { wake_workers() }
  if @race.is_out_of_time() { :out_of_time } else { :carry_on }
}

// A claim can't name a function of `tasks`, so it names this one.
fn wake_workers() { race_moved_on.wake_all() }

fn Dispatcher.outcome(self) -> Race { @race }

// Runs the race to its end or its deadline, and returns it.
pub fn run(
  take race: Race,
  study: Study,
  seed: u64,
  threads: Threads,
  slice_steps: Size = steps_between_checks,
) -> Race {
  with Dispatch = Dispatcher { race, threads } {
    cores.each(threads, _ => work(study, seed, slice_steps))
    Dispatch.outcome()
  }
}

fn work(study: Study, seed: u64, slice_steps: Size) {
  claim after wait_for_batch() returned some(batch) { run_batch(batch) returned _ }

  while wait_for_batch() is some(batch) { run_batch(batch, study, seed, slice_steps) }
}

// Returns none once the race is over.
fn wait_for_batch() -> Batch? {
  match race_moved_on.wait_for_item(() => Dispatch.next_order()) {
    :ok(:run(batch)) => batch
    :ok(:stop) => none
    :not_yet | :done => panic("nothing cancels a worker")
  }
}

// The job has been reported, or its plan has stopped, or the time is up. The race would wait
// forever for any other.
spec fn is_settled(job: Job) -> Bool {
  Dispatch.report(job) called
    or Dispatch.should_continue(job) returned false
    or Dispatch.report(_, _) returned :out_of_time
}

// Drops a plan's day partway through if that plan stops meanwhile, or the time runs out.
fn run_batch(batch: Batch, study: Study, seed: u64, slice_steps: Size) {
  claim every plan in batch.plans { is_settled(Job { plan, day: batch.day }) }

  // It only reports its own jobs, and none of them twice.
  claim before Dispatch.report(job, _) {
    job.day == batch.day
      and batch.plans.has(job.plan)
      and every Dispatch.report(earlier, _) returned _ { earlier != job }
  }

  // Whether a day is swept doesn't depend on which plans are in its batch.
  claim if succeeds {
    (run_sweep called) == sweep.suits(Conditions(study.route, seed, batch.day), study.plans)
  }

  conditions = Conditions(study.route, seed, batch.day)
  plans = batch.plans.map(plan => study.plans[plan])
  waits: List<Wait?> = if sweep.suits(conditions, study.plans) {
    run_sweep(batch, Sweep(conditions, plans), slice_steps)
  } else {
    List.filled(plans.size, none)
  }

  for at, plan in plans {
    invariant every done in 0..at { is_settled(Job { plan: batch.plans[done], day: batch.day }) }
    invariant every Dispatch.report(reported, _) returned _ {
      at == plans.size or reported.plan < batch.plans[at]
    }

    job = batch.job(at)
    if waits[at] is some(wait) {
      // It can take a second for hundreds of workers to queue for the lock with all their results.
      if Dispatch.report(job, wait) is :out_of_time { return }
    } else if Dispatch.should_continue(job) {
      run_plainly(job, Day(study.route, plan, seed, job.day), slice_steps)
    }
  }
}

// Returns none for each job that was dropped, or that the sweep gave up on.
fn run_sweep(batch: Batch, take day: Sweep, slice_steps: Size) -> List<Wait?> {
  while not day.advance(slice_steps) {
    for at in 0..batch.plans.size {
      if not Dispatch.should_continue(batch.job(at)) { day.cancel(at) }
    }
  }

  List.filled_by(batch.plans.size, at => day.waits(at).map(waits => waits.average()))
}

fn run_plainly(job: Job, take day: Day, slice_steps: Size) {
  claim is_settled(job)
  claim every Dispatch.report(reported, _) returned _ { reported == job }

  loop {
    if day.advance(slice_steps) is some(wait) {
      _ = Dispatch.report(job, wait)
      return
    }

    if not Dispatch.should_continue(job) { return }
  }
}
