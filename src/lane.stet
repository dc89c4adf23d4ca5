// One plan's days, which go out in order, come back in any order, and are admitted in order.

// The average wait of one day's riders, in milliseconds.
pub type Wait = Int where it >= 0

// Days are numbered from 0, so `admitted` is also the number of the next day to admit.
pub type Lane {
  pub readonly admitted: Size = 0,

  // A slot for each day that's handed out and not yet admitted. It's none while the day is running.
  pub readonly ahead: Deque<Wait?> = Deque(),

  // What has been reported for each day that was ever handed out.
  pub readonly reported: ProofOnly<List<Wait?>> = proof_only([]),
}
  // The admitted days are an unbroken sequence.
  claim @reported.size == @admitted + @ahead.size
  claim every day in 0..@admitted { @reported[day] is not none }
  claim every slot in 0..@ahead.size { @ahead[slot] == @reported[@admitted + slot] }

pub fn Lane.new() -> Lane { Lane {} }

pub fn Lane.handed_out(self) -> Int { @admitted + @ahead.size }

// Whether the day has been handed out, and its result hasn't come back.
pub fn Lane.is_running(self, day: Size) -> Bool {
  @admitted <= day < @handed_out() and @ahead[day - @admitted] is none
}

// Whether the next day in order has its result.
pub fn Lane.can_admit(self) -> Bool { @ahead.size > 0 and @ahead[0] is not none }

// Returns the number of the first day that nobody has been given yet.
pub fn Lane.hand_out(edit self) -> Size {
  claim result == (old @reported).size and @reported == old @reported + [none]
  claim @admitted == old @admitted

  day = @handed_out()
  @ahead.push_back(none)
  @reported = proof_only(@reported + [none])
  day
}

pub fn Lane.report(edit self, day: Size, wait: Wait) {
  require @is_running(day)

  claim @admitted == old @admitted and @ahead.size == (old @ahead).size
  claim every other, entry in @reported {
    entry == if other == day { wait } else { (old @reported)[other] }
  }

  @ahead[day - @admitted] = wait
  @reported = proof_only(@reported[..day] + [some(wait)] + @reported[day + 1..])
}

pub fn Lane.admit(edit self) -> Wait {
  require @can_admit()

  // The result is the one that was reported for the earliest day that hadn't been admitted.
  claim @reported[old @admitted] == result
  claim @admitted == old @admitted + 1 and @reported == old @reported

  wait = @ahead[0] else panic("the next day has its result")
  @ahead.pop_front()
  @admitted += 1
  wait
}
