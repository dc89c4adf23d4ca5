// A whole day's riders at one stop, drawn once for all the plans.
import random
import ./arrivals { Arrivals }
import ./simulation { Conditions, peak_riders_factor }

pub data Rider { arrival: F64, destination: u16 }

pub type Riders {
  pub readonly stop: Size = 0,

  // They're in order of arrival, and end with one who never arrives.
  pub readonly queue: List<Rider> = [],
}

pub fn Riders.new() -> Riders { Riders {} }

pub fn Riders.count(self) -> Int { @queue.size - 1 }

// Replaces them with another stop's.
pub fn Riders.draw(edit self, conditions: Conditions, stop: Size) {
  seeds = conditions.seeds[stop]
  var times = Arrivals(seeds.riders, conditions.riders_per_stop, peak_riders_factor)
  var destinations = random.new(seeds.destinations)

  @stop = stop
  @queue.clear()
  while not times.is_over() {
    destination = u16(destinations.between(stop + 1, conditions.seeds.size))
    @queue.push(Rider { arrival: times.next, destination })
    times.advance()
  }

  @queue.push(Rider { arrival: F64.infinity(), destination: 0 })
}
