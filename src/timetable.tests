// The times of a plan's first buses, in minutes from 06:00.
fn first_buses(headway_minutes: Headway, peak_headway_minutes: Headway, buses: Size) -> List<F64> {
  plan = Plan { name: "a", headway_minutes, peak_headway_minutes }
  var starts: List<F64> = [0.0]
  for bus in 1..buses { starts.push(next_start(plan, starts[bus - 1])) }
  starts.map(start => start / 60.0)
}

test "a rush hour gets its buses, however long the headway before it" {
  expect first_buses(240.0, 5.0, 4) == [0.0, 65.0, 70.0, 75.0]
  expect first_buses(29.0, 5.0, 5) == [0.0, 29.0, 58.0, 65.0, 70.0]
}

test "and so do the hours after it" {
  expect first_buses(30.0, 1440.0, 5) == [0.0, 30.0, 60.0, 210.0, 240.0]
}
