// Why the order in which days finish can't change a race's outcome. None of this runs.
part of race

// The waits that the judge was given for each day, and its state before and after each.
spec data History { judges: List<Judge>, days: List<List<Wait?>> }

fn after_day(judge: Judge, waits: [Wait?]) -> Judge {
  proved require judge.can_count(waits)

  var next = judge
  next.count_day(waits)
  next
}

// The judge got to its state just by counting these days, and counted none once it was over.
spec fn is_history(history: History, judge: Judge) -> Bool {
  history.judges.size == history.days.size + 1
    and history.days.size == judge.days
    and identical(history.judges[judge.days], judge)
    and every day, waits in history.days {
      not history.judges[day].has_all_verdicts()
        and waits.size <= Size.max_items()
        and history.judges[day].can_count(waits)
        and identical(history.judges[day + 1], after_day(history.judges[day], waits))
        and keeps_stopped(history.judges[day], history.judges[day + 1])
    }
}

// On each day, the judge was given what each racing plan reported for that very day.
spec fn is_as_reported(history: History, lanes: [Lane]) -> Bool {
  every day, waits in history.days { is_day_of(lanes, day, history.judges[day], waits) }
}

spec fn is_day_of(lanes: [Lane], day: Int, judge: Judge, waits: [Wait?]) -> Bool {
  waits.size == lanes.size and judge.standings.size == lanes.size and every plan, wait in waits {
    if judge.standings[plan].is_racing() {
      day < lanes[plan].admitted and wait == lanes[plan].reported[day]
    } else {
      wait is none
    }
  }
}

// The races began alike, and no day that both have admitted was reported differently.
spec fn have_same_input(a: Race, b: Race) -> Bool {
  identical(a.history.judges[0], b.history.judges[0])
    and a.lanes.size == b.lanes.size
    and every plan, lane in a.lanes {
      every day in 0..min(lane.admitted, b.lanes[plan].admitted) {
        lane.reported[day] == b.lanes[plan].reported[day]
      }
    }
}

// Whatever their leads and deadlines, and whatever order their days came back in, two such races
// that finish in time end with the same judge, down to the last bit of every float.
pub proof fn outcome_is_fixed(a: Race, b: Race) {
  require have_same_input(a, b), a.judge.has_all_verdicts(), b.judge.has_all_verdicts()

  claim identical(a.judge, b.judge)

  agree_after(a, b, min(a.judge.days, b.judge.days))
}

// Wherever a race is cut short, it has the judge that a whole race had on that day. So running out
// of time gives no plan a verdict, and those that it has are the whole race's.
pub proof fn verdicts_so_far_are_final(cut: Race, whole: Race) {
  require have_same_input(cut, whole), whole.judge.has_all_verdicts()

  claim cut.judge.days <= whole.judge.days
    and identical(cut.judge, whole.history.judges[cut.judge.days])
  claim keeps_stopped(cut.judge, whole.judge)

  agree_after(cut, whole, min(cut.judge.days, whole.judge.days))
  stopped_since(whole, cut.judge.days)
}

proof fn stopped_since(race: Race, day: Int) {
  require 0 <= day <= race.judge.days
  decreases race.judge.days - day

  claim keeps_stopped(race.history.judges[day], race.judge)

  if day < race.judge.days { stopped_since(race, day + 1) }
}

proof fn agree_after(a: Race, b: Race, days: Int) {
  require have_same_input(a, b), 0 <= days <= min(a.judge.days, b.judge.days)

  claim identical(a.history.judges[days], b.history.judges[days])

  if days > 0 {
    agree_after(a, b, days - 1)

    // The same plans were racing in both, so both judges were given the same waits.
    prove a.history.days[days - 1] == b.history.days[days - 1]
  }
}
