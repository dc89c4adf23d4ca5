// compare DAYS
//
// Runs random routes and plans both ways, and exits with 1 if a sweep's total wait isn't the plain
// model's to the last bit. Otherwise it prints a digest of all the totals, to compare builds by.
import random { Rng }
import /src/simulation { Conditions, Day }
import /src/study { Plan, Route }
import /src/sweep { Sweep }

fn one_of<T: Copy>(edit rng: Rng, choices: [T]) -> T { choices[rng.below(choices.size)] }

// Each size has a random scale, so that small ones are as well covered as large ones.
fn up_to(edit rng: Rng, scales: [Int]) -> Int {
  most = one_of(edit rng, scales)
  rng.between(0, most)
}

fn any_route(edit rng: Rng) -> Route {
  Route {
    stops: 2 + up_to(edit rng, [2, 10, 20, 70]),
    riders_per_hour: up_to(edit rng, [3, 50, 500, 3000]),
    cars_per_hour: up_to(edit rng, [3, 100, 1000, 2500]),
  }
}

fn any_headway(edit rng: Rng) -> F64 { F64(1 + up_to(edit rng, [30, 150, 600, 14_399])) / 10.0 }

fn any_plan(edit rng: Rng) -> Plan {
  Plan {
    name: "a",
    headway_minutes: any_headway(edit rng),
    peak_headway_minutes: if rng.chance(0.5) { any_headway(edit rng) } else { none },
    capacity: 1 + up_to(edit rng, [12, 100, 100, 100_000]),
    boarding_seconds: F64(up_to(edit rng, [4, 20, 400, 14_400]))
      / one_of(edit rng, [4.0, 4.0, 10.0]),
    bus_lane: rng.chance(0.3),
  }
}

fn main() -> u8 {
  [argument] = Env.args() else return 2
  days = argument.to_int() else return 2

  var digest: u64 = 0, compared = 0, given_up = 0
  for number in 0..days {
    var rng = random.stream(1, number)
    route = any_route(edit rng)
    plans = List.filled_by(1 + up_to(edit rng, [2, sweep.most_plans - 1]), _ => any_plan(edit rng))

    // Now and then a plan is canceled partway, as when it's retired.
    var swept = Sweep(Conditions(route, 1, number), plans), canceled = Set<Int>()
    while not swept.advance(1 + up_to(edit rng, [100, 100_000])) {
      if rng.chance(0.01) {
        at = rng.below(plans.size)
        swept.cancel(at)
        canceled.add(at)
      }
    }

    for at, plan in plans {
      waits = swept.waits(at) else {
        if not canceled.has(at) { given_up += 1 }
        continue
      }

      var day = Day(route, plan, 1, number)
      _ = day.advance(1 << 40)
      if waits != day.waits() {
        Console.print("day {number} of {plan} on {route}: swept {waits}, plainly {day.waits()}")
        return 1
      }

      digest = digest *% 0x100_0000_01b3 +% waits.seconds.bits()
      compared += 1
    }
  }

  Console.print("{compared} agree, {given_up} given up, digest {digest}")
  0
}
