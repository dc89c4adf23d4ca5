test "a quick day waits for a slow one before it" {
  var lane = Lane()
  expect lane.hand_out() == 0 and lane.hand_out() == 1

  lane.report(1, 100)
  expect not lane.can_admit()

  lane.report(0, 900)
  expect lane.admit() == 900 and lane.admit() == 100
  expect not lane.can_admit()
}

test "a day is running only until it's reported" {
  var lane = Lane()
  expect not lane.is_running(0)
  expect lane.hand_out() == 0 and lane.is_running(0)

  lane.report(0, 5)
  expect not lane.is_running(0)
  expect lane.admit() == 5 and not lane.is_running(0)
}

data TimedDay { wait: Wait, finishes_at: u8 }

test "results are admitted in day order, whenever they finish" (days: List<TimedDay>) {
  var lane = Lane(), admitted = List<Wait>()
  numbers = days.map(_ => lane.hand_out())
  for day in numbers.sorted_by(number => days[number].finishes_at) {
    lane.report(day, days[day].wait)
    while lane.can_admit() { admitted.push(lane.admit()) }
  }

  expect admitted == days.map(day => day.wait)
}
