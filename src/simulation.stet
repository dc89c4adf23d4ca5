// One day of one plan. Buses can't overtake, so each is run to the end of the route before the next
// begins, and there's no event queue. Driving on an empty road would only shift every time at a
// stop by the same amount, so it's left out, and the clock moves only for delays.
import random { Rng }
import ./arrivals { Arrivals }
import ./calls { Call, across }
import ./lane { Wait }
import ./study { Plan, Route }
import ./timetable

pub const peak_riders_factor = 2.2
pub const peak_cars_factor = 1.6
pub const alighting_seconds = 1.0
const car_crossing_seconds = 2.5
pub const cars_per_bus = 2.0

// How likely each kind of day is, and what it multiplies the riders, cars and crossing times by.
table DayKind | chance: F64 | riders: F64 | cars: F64 | crossing: F64 {
  quiet       | 0.25        | 0.55        | 0.55      | 1.0
  ordinary    | 0.5         | 1.0         | 1.0       | 1.0
  wet         | 0.17        | 1.15        | 1.15      | 1.1
  event       | 0.08        | 1.5         | 1.35      | 1.0
}

// Each stream of random numbers serves one purpose at one place, so that every plan meets the same
// riders and cars, whatever order it meets them in.
pub data Seeds { riders: u64, destinations: u64, cars: u64 }

// What every plan meets on one day. The rates are by the hour, off peak.
pub data Conditions {
  riders_per_stop: F64,
  most_riders_per_stop: F64,  // The same on the busiest day that there could be.
  cars: F64,
  crossing_seconds: F64,
  seeds: List<Seeds>,  // Nobody boards at the last stop, so it has none.
}

pub fn Conditions.new(route: Route, seed: u64, number: Size) -> Conditions {
  var rng = random.stream(seed, number)
  pick = rng.weighted(DayKind.all.map(kind => kind.chance)) else panic("the chances add up to 1")
  kind = DayKind.all[pick]
  bustle = 0.9 + 0.2 * rng.float()
  most_riders = F64(route.riders_per_hour) * DayKind.event.riders * (0.9 + 0.2)

  Conditions {
    riders_per_stop: F64(route.riders_per_hour) * kind.riders * bustle / F64(route.stops - 1),
    most_riders_per_stop: most_riders / F64(route.stops - 1),
    cars: F64(route.cars_per_hour) * kind.cars * bustle,
    crossing_seconds: car_crossing_seconds * kind.crossing,
    seeds: List.filled_by(route.stops - 1, _ => {
      Seeds { riders: rng.next(), destinations: rng.next(), cars: rng.next() }
    }),
  }
}

// A stop, and the junction after it.
type Stop {
  riders: Arrivals,
  destinations: Rng,
  cars: Arrivals,
  last_departure: F64 = 0.0,
  junction_clear: F64 = 0.0,

  // The sums of when each rider who has boarded here came, and when their bus left.
  total_arrival: F64 = 0.0,
  total_departure: F64 = 0.0,

  // When the riders came whom the latest bus took on, and the cars that it let go first.
  latest_riders: ProofOnly<List<F64>> = proof_only([]),
  latest_cars: ProofOnly<List<F64>> = proof_only([]),
}

// A day's waits. They're added up for each stop, and then along the route. A sweep adds them in
// that order too, so that it rounds in just the same way.
pub data Waits { riders: Size = 0, seconds: F64 = 0.0 }

type Bus { start: F64, time: F64, stop: Size = 0, load: Size = 0 }

pub type Day {
  plan: read Plan,
  crossing_seconds: F64,
  stops: List<Stop>,  // Nobody boards at the last stop, so it isn't here.
  bus: Bus = Bus { start: 0.0, time: 0.0 },
  bound_for: List<Size>,  // How many of those on the bus get off at each stop.
  boarded: Size = 0,

  // A measure of the work done: one for each rider, each car and each call at a stop.
  steps: Size = 0,
}
  // The bus is never over its capacity, and all who are on it get off at a stop that's still ahead.
  claim @bound_for.size == @stops.size + 1 and @bus.stop <= @stops.size
  claim @bus.load == @bound_for.sum() and @bus.load <= @plan.capacity
  claim every passed in 0..@bus.stop { @bound_for[passed] == 0 }

pub fn Day.new(route: Route, plan: read Plan, seed: u64, number: Size) -> Day {
  conditions = Conditions(route, seed, number)
  Day {
    plan,
    crossing_seconds: conditions.crossing_seconds,
    stops: conditions.seeds.map(seeds => Stop {
      riders: Arrivals(seeds.riders, conditions.riders_per_stop, peak_riders_factor),
      destinations: random.new(seeds.destinations),
      cars: Arrivals(seeds.cars, conditions.cars, peak_cars_factor),
    }),
    bound_for: List.filled(route.stops, 0),
  }
}

// Does about this many more steps of the day, and returns its result if that finished it. Buses
// keep coming until the last rider has boarded, so no plan gains by stranding people.
pub fn Day.advance(edit self, steps: Size) -> Wait? {
  claim if result is not none {
    every stop in @stops { stop.riders.is_over() }
  }

  start = @steps
  while @steps - start < steps {
    if @bus.stop < @stops.size {
      @serve_stop()
      if not @plan.bus_lane { @cross_junction() }
      @bus.stop += 1
    } else if @stops.all(stop => stop.riders.is_over()) {
      return @waits().average()
    } else {
      @start_next_bus()
    }
  }

  none
}

pub fn Day.waits(self) -> Waits {
  var seconds = 0.0
  for stop in @stops { seconds += stop.total_departure - stop.total_arrival }
  Waits { riders: @boarded, seconds }
}

fn Day.start_next_bus(edit self) {
  proved require @bus.stop == @stops.size

  start = timetable.next_start(@plan, @bus.start)
  @bus = Bus { start, time: start }
  @bound_for[@stops.size] = 0
}

// The bus waits for the one ahead to leave, and then for its own riders to get off.
spec fn Day.call(self) -> Call {
  require @bus.stop < @stops.size

  alighting = @bound_for[@bus.stop]
  Call {
    ready: max(@bus.time, @stops[@bus.stop].last_departure) + F64(alighting) * alighting_seconds,
    room: @plan.capacity - (@bus.load - alighting),
    boarding_seconds: @plan.boarding_seconds,
  }
}

fn Day.serve_stop(edit self) {
  proved require @bus.stop < @stops.size

  claim @bus.stop == old @bus.stop and @stops.size == (old @stops).size

  // Those who are bound for this stop get off, and each who gets on is counted once.
  claim @bound_for[@bus.stop] == 0
  claim @bus.load == old @bus.load - (old @bound_for)[@bus.stop] + (@boarded - old @boarded)

  // Only a full bus leaves anyone behind.
  claim if @stops[@bus.stop].riders.next <= @bus.time { @bus.load == @plan.capacity }

  spec call = (old self).call()
  claim call.boards(
    @stops[@bus.stop].latest_riders + [@stops[@bus.stop].riders.next],
    @boarded - old @boarded,
  )
  claim identical(@bus.time, call.time_after(@boarded - old @boarded))

  // The next bus will wait for this one to leave.
  claim identical(@stops[@bus.stop].last_departure, @bus.time)

  edit bus = @bus
  edit stop = @stops[bus.stop]
  alighting = replace(edit @bound_for[bus.stop], 0)
  bus.load -= alighting
  bus.time = max(bus.time, stop.last_departure) + F64(alighting) * alighting_seconds

  var boarding = 0
  stop.latest_riders = proof_only([])
  while bus.load + boarding < @plan.capacity and stop.riders.next <= bus.time {
    invariant @bound_for.sum() == bus.load + boarding and bus.load + boarding <= @plan.capacity
    invariant every passed in 0..=bus.stop { @bound_for[passed] == 0 }
    invariant stop.latest_riders.size == boarding and identical(bus.time, call.time_after(boarding))
    invariant every rider, time in stop.latest_riders { time <= call.time_after(rider) }

    boarding += 1
    stop.latest_riders = proof_only(stop.latest_riders + [stop.riders.next])
    stop.total_arrival += stop.riders.next
    @bound_for[stop.destinations.between(bus.stop + 1, @bound_for.size - 1)] += 1
    bus.time += @plan.boarding_seconds
    stop.riders.advance()
  }

  // A wait lasts until the bus leaves. If it ended when the bus came, slow boarding would look
  // good.
  stop.total_departure += F64(boarding) * bus.time
  @boarded += boarding
  @steps += boarding + 1
  bus.load += boarding
  stop.last_departure = bus.time
}

// The bus queues behind every car that reached the junction first.
fn Day.cross_junction(edit self) {
  proved require @bus.stop < @stops.size

  spec at = (old @bus).stop
  spec arrival = (old @bus).time
  spec free = (old @stops)[at].junction_clear
  claim @bus.stop == at and @bound_for == old @bound_for
  claim every car in @stops[at].latest_cars { car <= arrival }
  claim not (@stops[at].cars.next <= arrival)
  claim identical(@bus.time, max(arrival, across(free, @stops[at].latest_cars, @crossing_seconds)))

  // Whatever comes next has to wait until the bus is across.
  claim identical(@stops[at].junction_clear, @bus.time + cars_per_bus * @crossing_seconds)

  edit stop = @stops[@bus.stop]

  // Most of a day goes on this loop. Locals stay in registers, and the `if` is quicker than `max`.
  var cars = stop.cars, clear = stop.junction_clear, crossed = 0
  stop.latest_cars = proof_only([])
  while cars.next <= @bus.time {
    invariant identical(clear, across(free, stop.latest_cars, @crossing_seconds))

    stop.latest_cars = proof_only(stop.latest_cars + [cars.next])
    clear = (if clear > cars.next { clear } else { cars.next }) + @crossing_seconds
    crossed += 1
    cars.advance()
  }

  stop.cars = cars
  @steps += crossed
  @bus.time = max(@bus.time, clear)
  stop.junction_clear = @bus.time + cars_per_bus * @crossing_seconds
}

pub fn Waits.average(self) -> Wait {
  if @riders == 0 { return 0 }
  milliseconds = (1000.0 * @seconds / F64(@riders)).round()
  milliseconds.to_int(0) else panic("a study's limits keep every wait in range")
}
