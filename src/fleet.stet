// All of one plan's buses on one day, moved along the route a stop at a time.
//
// What happens to a bus at a stop depends only on what happened to it at the stop before, and to
// the bus before it at this one. So the calls can be made in any order that keeps those two, with
// the same times as in `simulation.Day`.
import ./arrivals { day_end }
import ./draws { streams }
import ./lane { Wait }
import ./riders { Riders }
import ./simulation { Conditions, alighting_seconds, cars_per_bus }
import ./study { Plan }
import ./traffic { Traffic, later }

// A fleet takes memory for every bus at every stop, so it gives up on a day that needs more than
// this.
const most_bytes = 1 << 19

type Bus { time: F64, load: Int = 0 }

const no_bus = Bus { time: F64.infinity() }

// A stop, and the junction before it.
type Stop {
  next_bus: Size = 0,
  cars_seen: Int = 0,  // The cars that came before the latest bus.
  junction_clear: F64 = 0.0,
  next_rider: Size = 0,
  last_departure: F64 = 0.0,
}

pub type Fleet {
  pub readonly plan: Plan,
  crossing_seconds: F64,
  stops: List<Stop>,
  buses: List<Bus> = [no_bus],  // They end with `no_bus`.
  next_start: F64 = 0.0,

  // Each bus has a row, of how many on board get off at each stop.
  bound_for: List<u16> = [],
  riders: Size = 0,
  waited_seconds: F64 = 0.0,
  pub readonly has_given_up: Bool = false,
}

// It begins with the buses up to the first that sets out after the day's last rider and car.
pub fn Fleet.new(take plan: Plan, conditions: Conditions) -> Fleet {
  stops = List.filled(conditions.seeds.size, Stop {})
  var fleet = Fleet { plan, crossing_seconds: conditions.crossing_seconds, stops }
  while fleet.add_bus() is some(bus) and fleet.buses[bus].time < day_end {}
  fleet
}

fn Fleet.row_size(self) -> Int { @stops.size + 1 }

pub fn Fleet.give_up(edit self) {
  @has_given_up = true
  @buses = [no_bus]
  @bound_for = []
}

// Returns the new bus's number, or none if it gave up.
fn Fleet.add_bus(edit self) -> Size? {
  if @buses.size * (16 + 2 * @row_size()) > most_bytes {
    @give_up()
    return none
  }

  bus = @buses.size - 1
  @buses[bus] = Bus { time: @next_start }
  @buses.push(no_bus)
  @bound_for.grow_by(@row_size(), 0)
  @next_start = simulation.next_start(@plan, @next_start)
  bus
}

// Call this for each stop in turn, before any bus is taken there.
pub fn Fleet.open_stop(edit self, riders: Riders) {
  @riders += riders.count()
  if min(@riders, @plan.capacity) > u16.max_value() { return @give_up() }

  if not @has_junction(riders.stop) {
    for bus in 0..@buses.size - 1 { @serve_stop(bus, riders) }
    @close_stop(riders)
  }
}

pub fn Fleet.has_junction(self, stop: Size) -> Bool { stop > 0 and not @plan.bus_lane }

// Takes each bus that reaches an open junction before its horizon across, and through the next
// stop. `riders` has that stop for each of the traffic's streams.
pub simd fn Fleet.follow(edit self, traffic: Traffic, riders: [Riders; streams]) {
  var due: u8 = 0
  for k in 0..streams {
    due |= u8(@buses[@stops[riders[k].stop].next_bus].time < traffic.horizon(k)) << k
  }

  // One loop serves all the junctions, so there's only one exit to mispredict.
  due &= traffic.open_streams
  while due != 0 {
    k = due.trailing_zeros()
    edit stop = @stops[riders[k].stop]
    bus = stop.next_bus
    stop.next_bus += 1
    due &= ~(u8(@buses[bus + 1].time >= traffic.horizon(k)) << k)

    edit time = @buses[bus].time
    queue = traffic.queue_at(k, time)
    behind_last_bus =
      after_cars(stop.junction_clear, queue.cars - stop.cars_seen, @crossing_seconds)
    stop.cars_seen = queue.cars
    time = stop.cross_junction(later(time, later(queue.clear, behind_last_bus)), @crossing_seconds)
    @serve_stop(bus, riders[k])
  }
}

// Adds `crossing` to the time once for each car, with the rounding that a loop would have. Crossing
// times are whole quarters of a second, so a sum is only rounded where it passes a power of two.
inline fn after_cars(start: F64, cars: Int, crossing: F64) -> F64 {
  delay = F64(cars) * crossing
  if delay < start { return start + delay }

  var time = start
  for _ in 0..cars { time += crossing }
  time
}

// Returns when a bus crosses, if no car that's ahead of it is in its way after `time`.
inline fn Stop.cross_junction(edit self, time: F64, crossing_seconds: F64) -> F64 {
  @junction_clear = time + cars_per_bus * crossing_seconds
  time
}

inline fn Fleet.serve_stop(edit self, number: Size, riders: Riders) {
  row = number * @row_size()
  edit bound_for = @bound_for[row..row + @row_size()]
  edit bus = @buses[number]
  edit stop = @stops[riders.stop]

  alighting = Int(bound_for[riders.stop])
  load = bus.load - alighting
  var time = later(bus.time, stop.last_departure) + F64(alighting) * alighting_seconds

  (room, boarding_seconds) = (@plan.capacity - load, @plan.boarding_seconds)
  (arrivals, destinations) =
    (riders.arrivals[stop.next_rider..], riders.destinations[stop.next_rider..])
  var boarding = 0, arrival_times = 0.0
  while boarding < room and arrivals[boarding] <= time {
    arrival_times += arrivals[boarding]
    bound_for[destinations[boarding]] += 1
    time += boarding_seconds
    boarding += 1
  }

  @waited_seconds += F64(boarding) * time - arrival_times
  bus = Bus { time, load: load + boarding }
  stop.next_rider += boarding
  stop.last_departure = time
}

// Call this once every bus has been through the stop. It sends more until nobody is left there.
pub fn Fleet.close_stop(edit self, riders: Riders) {
  while @stops[riders.stop].next_rider < riders.count() {
    bus = @add_bus() else return

    // The cars and the earlier stops' riders are all gone, so only other buses can hold it up.
    var time = @buses[bus].time
    for at in 0..=riders.stop {
      has_junction = @has_junction(at)
      edit stop = @stops[at]
      if has_junction {
        time = stop.cross_junction(later(time, stop.junction_clear), @crossing_seconds)
      }

      time = later(time, stop.last_departure)
      stop.last_departure = time
    }

    @buses[bus].time = time
    @serve_stop(bus, riders)
  }
}

// Returns the day's result once every stop is closed, or none if it may not be `simulation.Day`'s.
//
// That adds up the same waits in another order, which rounds differently. So this only answers if
// every total within the worst such error gives the same millisecond, as nearly all do.
pub fn Fleet.average_wait(self) -> Wait? {
  if @has_given_up { return none }

  calls = F64(@buses.size * @stops.size)
  error = 2.0 * calls * F64.epsilon() * (@waited_seconds.abs() + F64(@riders))
  wait = simulation.average_wait(@waited_seconds - error, @riders)
  if wait == simulation.average_wait(@waited_seconds + error, @riders) { wait } else { none }
}
