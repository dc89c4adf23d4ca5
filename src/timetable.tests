// The times of a plan's first buses, in minutes from 06:00.
fn first_buses(headway_minutes: Headway, peak_headway_minutes: Headway, buses: Size) -> List<F64> {
  plan = Plan { name: "a", headway_minutes, peak_headway_minutes }
  var starts: List<F64> = [0.0]
  for bus in 1..buses { starts.push(next_start(plan, starts[bus - 1])) }
  starts.map(start => start / 60.0)
}

test "a rush hour gets its buses, however long the headway before it" {
  expect first_buses(240.0, 5.0, 4) == [0.0, 65.0, 70.0, 75.0]
  expect first_buses(29.0, 5.0, 5) == [0.0, 29.0, 58.0, 65.0, 70.0]
}

test "the hours after a rush hour get their buses, however long its headway" {
  expect first_buses(30.0, 1440.0, 5) == [0.0, 30.0, 60.0, 210.0, 240.0]
}

fn trips_every(headway_minutes: Headway, peak_headway_minutes: Headway? = none) -> Size {
  trips(Plan { name: "a", headway_minutes, peak_headway_minutes })
}

expect trips_every(8.0) == 120 and trips_every(7.0) == 138 and trips_every(1440.0) == 1
expect trips_every(0.1) == 9600 and trips_every(959.9999) == 2
expect trips_every(11.0, 7.0) == 100 and trips_every(200.0, 25.0) == 14

// As floats, a thousand headways of 0.96 minutes add up to a little under 16 hours.
test "a bus that's due at 22:00 isn't a trip, however its time is rounded" {
  for hundredths in 10..=1000 {
    expect trips_every(F64(hundredths) / 100.0) == Int(96_000).ceil_div(hundredths)
  }
}

// When the buses before 22:00 set out, with no rounding. Times and headways are in ticks, and a
// tick is far longer than a microsecond.
fn exact_timetable(usual: Int, peak: Int, ticks_per_minute: Int) -> List<Int> {
  hour = 60 * ticks_per_minute
  var starts = List<Int>(), start = 0
  while start < 16 * hour {
    starts.push(start)
    later_changes = [hour, 3 * hour, 10 * hour, 12 * hour].filter(change => change > start)
    due = (later_changes + [start]).map(from => {
      from + if from / hour is 1 | 2 | 10 | 11 { peak } else { usual }
    })

    start = due.min() else panic("the list isn't empty")
  }

  starts
}

fn expect_exact(usual: Int, peak: Int, ticks_per_minute: Int) {
  plan = Plan {
    name: "a",
    headway_minutes: F64(usual) / F64(ticks_per_minute),
    peak_headway_minutes: F64(peak) / F64(ticks_per_minute),
  }

  exact = exact_timetable(usual, peak, ticks_per_minute)
  expect trips(plan) == exact.size

  var start = 0.0
  for ticks in exact {
    expect (start - F64(60 * ticks) / F64(ticks_per_minute)).abs() < 0.000_000_1
    start = next_start(plan, start)
  }
}

// Each of these has a bus that's due as every rush hour begins and ends.
test "rounding moves no bus, for any numbers of buses an hour" {
  (usual, peak) = (each(1..=24), each(1..=24))
  expect_exact(60 * peak, 60 * usual, usual * peak)
}

type Hundredths = Int where 10 <= it <= 3000
type Buses = Int where 1 <= it <= 200

test "rounding moves no bus where peak headways just fill what's left of a rush hour" (
  usual: Hundredths,
  buses: Buses,
) {
  first_in_rush = Int(6000).round_up(usual)
  expect_exact(usual * buses, 18_000 - first_in_rush, 100 * buses)
}

// A microsecond is 0.0000000167 minutes.
test "a bus counts as at a change of headway if it's under a microsecond early, and only then" {
  expect first_buses(59.999_999_985, 90.0, 3) == [0.0, 60.0, 150.0]
  expect first_buses(59.999_999_98, 90.0, 3)[2] < 120.0
  expect first_buses(600.0, 119.999_999_985, 3) == [0.0, 180.0, 720.0]
}
