// The times of a plan's first buses, in minutes from 06:00.
fn first_buses(headway_minutes: Headway, peak_headway_minutes: Headway, buses: Size) -> List<F64> {
  plan = Plan { name: "a", headway_minutes, peak_headway_minutes }
  var starts: List<F64> = [0.0]
  for bus in 1..buses { starts.push(next_start(plan, starts[bus - 1])) }
  starts.map(start => start / 60.0)
}

test "a rush hour gets its buses, however long the headway before it" {
  expect first_buses(240.0, 5.0, 4) == [0.0, 65.0, 70.0, 75.0]
  expect first_buses(29.0, 5.0, 5) == [0.0, 29.0, 58.0, 65.0, 70.0]
}

test "and so do the hours after it" {
  expect first_buses(30.0, 1440.0, 5) == [0.0, 30.0, 60.0, 210.0, 240.0]
}

fn trips_every(headway_minutes: Headway, peak_headway_minutes: Headway? = none) -> Size {
  trips(Plan { name: "a", headway_minutes, peak_headway_minutes })
}

expect trips_every(8.0) == 120 and trips_every(7.0) == 138 and trips_every(1440.0) == 1
expect trips_every(0.1) == 9600 and trips_every(959.9999) == 2
expect trips_every(11.0, 7.0) == 100 and trips_every(200.0, 25.0) == 14

// As floats, a thousand headways of 0.96 minutes add up to a little under 16 hours.
test "a bus that's due at 22:00 isn't a trip, however its time is rounded" {
  for hundredths in 10..=1000 {
    expect trips_every(F64(hundredths) / 100.0) == Int(96_000).ceil_div(hundredths)
  }
}
