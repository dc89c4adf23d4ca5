// All of one plan's buses on one day, moved along the route a stop at a time.
//
// What happens to a bus at a stop depends only on what happened to it at the stop before, and to
// the bus before it at this one. So the calls can be made in any order that keeps those two, with
// the same times as in `simulation.Day`.
//
// `Day` adds a delay to the time once for each car or rider. If the delay is whole quarters of a
// second, such sums are only rounded where they pass a power of two. So if together they're less
// than the time itself, one addition gives the very same result.
import cpu/simd
import cpu/simd512
import ./calls { Call, after_delays }
import ./draws { Stream, mask_of, streams }
import ./riders { Riders, window }
import ./simulation { Conditions, Waits, alighting_seconds, cars_per_bus }
import ./study { Plan }
import ./tables { tabulate }
import ./timetable
import ./traffic { Traffic, later }

// A fleet takes memory for every bus at every stop, so it gives up on a day that needs more than
// this.
const most_bytes = 1 << 19

// Where a count is in `bound_for`.
type Place = u32 where it < most_bytes

type Bus { time: F64, load: u32 = 0, row: Place = 0 }

const bus_bytes = 8 + 4 + 4  // These are the sizes of its fields.
const no_bus = Bus { time: F64.infinity() }

// When a stop, and the junction before it, are free for the next bus.
type Stop { junction_clear: F64 = 0.0, last_departure: F64 = 0.0 }

// A stop that buses are still on their way to.
type OpenStop {
  stop: Stop = Stop {},
  cars_seen: Size = 0,  // The cars that came before the latest bus.
  next_rider: Size = 0,

  // The sum of when each rider's bus left.
  total_departure: F64 = 0.0,
}

// Riders who board are noted, and counted later in one loop. The size of that buffer can't change a
// wait, and this one keeps it to 256 bytes. A call writes a whole window, so it needs that much
// room.
const noted_size = 64
const most_noted = noted_size - window

pub type Fleet {
  pub readonly plan: Plan,
  crossing_seconds: F64,
  stops: Size,

  // How long each number of riders takes to board, and the time after which it's safe to add that
  // at once.
  boarding_delays: [F64; window + 1],
  quick_boarding_after: F64,

  open: [OpenStop; streams] = [OpenStop {}; streams],
  next_bus: [Size; streams] = [0; streams],
  closed: List<Stop> = [],
  buses: List<Bus> = [no_bus],  // They end with `no_bus`.
  next_start: F64 = 0.0,

  // Each bus has a row, of how many on board get off at each stop. If that's ever more than a
  // byte holds, the rest are in `overflow`.
  bound_for: List<u8> = [],
  overflow: Map<Int, Int> = Map(),

  // The places in `bound_for` of riders who have boarded, and haven't been counted there yet.
  noted: [u32; noted_size] = [0; noted_size],
  noted_count: Int where 0 <= it <= noted_size = 0,

  closed_waits: Waits = Waits {},
  pub readonly has_given_up: Bool = false,
}

pub fn Fleet.new(take plan: Plan, conditions: Conditions) -> Fleet {
  stops = conditions.seeds.size + 1
  seconds = plan.boarding_seconds
  is_quarters = (4.0 * seconds).floor() == 4.0 * seconds
  var fleet = Fleet {
    plan,
    crossing_seconds: conditions.crossing_seconds,
    stops,
    boarding_delays: tabulate(riders => F64(riders) * seconds),
    quick_boarding_after: if is_quarters { window * seconds } else { F64.infinity() },
  }

  // The bus after the last trip is the first to set out after all the day's riders and cars.
  buses = timetable.trips(fleet.plan) + 1
  if fleet.has_room_for(buses) {
    fleet.closed.reserve_exact(stops)
    fleet.buses.reserve_exact(buses)
    fleet.bound_for.reserve_exact(buses * stops)
    for _ in 0..buses { fleet.add_bus() }
  } else {
    fleet.give_up()
  }

  fleet
}

// Each bus takes a `Bus`, and a byte of `bound_for` for each stop.
fn Fleet.has_room_for(self, buses: Size) -> Bool { buses * (bus_bytes + @stops) <= most_bytes }

pub fn Fleet.give_up(edit self) {
  @has_given_up = true
  @buses = [no_bus]
  @bound_for = []
}

fn Fleet.add_bus(edit self) {
  @buses[@buses.size - 1] = Bus { time: @next_start, row: u32(@bound_for.size) }
  @buses.push(no_bus)
  @bound_for.grow_by(@stops, 0)
  @next_start = timetable.next_start(@plan, @next_start)
}

// Call this for each stop in turn, with the traffic's stream for the junction before it. It
// returns how many buses have called there already.
pub simd fn Fleet.open_stop(edit self, k: Stream, riders: Riders) -> Int {
  simd512.enable()

  @open[k] = OpenStop {}
  @next_bus[k] = 0
  if @has_junction(riders.stop) { return 0 }

  for bus in 0..@buses.size - 1 { @serve_stop(bus, @buses[bus].time, k, riders) }
  @close_stop(k, riders)
  @buses.size - 1
}

fn Fleet.has_junction(self, stop: Size) -> Bool { stop > 0 and not @plan.bus_lane }

// Takes each bus that reaches an open junction before its horizon across, and through the next
// stop. `riders` has that stop for each of the traffic's streams. Returns how many calls it made.
//
// One loop serves all the junctions, and only its exit is hard to predict.
pub simd fn Fleet.follow(edit self, traffic: Traffic, riders: [Riders; streams]) -> Int {
  simd512.enable()
  simd.enable_gathers()

  // No bus is at two stops in one block, so this is soon enough.
  @count_noted()

  var times = [0.0; streams], calls = 0
  for k in 0..streams { times[k] = @buses[@next_bus[k]].time }
  var due = mask_of(k => times[k] < traffic.horizon(k)) & traffic.open_streams
  while due != 0 {
    k = due.trailing_zeros()
    bus = @next_bus[k]
    due ^= u8(@buses[bus + 1].time >= traffic.horizon(k)) << k
    @next_bus[k] = bus + 1

    edit open = @open[k]
    time = @buses[bus].time
    queue = traffic.queue_at(k, time)
    cars = queue.cars - replace(edit open.cars_seen, queue.cars)
    clear = behind_cars(open.stop.junction_clear, cars, @crossing_seconds, later(time, queue.clear))
    @serve_stop(bus, open.stop.cross_junction(clear, @crossing_seconds), k, riders[k])
    calls += 1
  }

  calls
}

// Returns when these cars are across if they cross without a break from `start`, or else `earliest`
// if that's later.
inline fn behind_cars(start: F64, cars: Int, crossing: F64, earliest: F64) -> F64 {
  // That's proved for more cars than any study has, if one addition is exact where it's used.
  spec across = after_delays(start, crossing, cars)
  spec is_covered = 0 <= cars <= 1 << 22 and 0.0 <= crossing <= 3.0 and start >= 0.0
  claim if is_covered
      and (F64(cars) * crossing >= start or start + F64(cars) * crossing == across) {
    result == later(earliest, across) or earliest.is_nan()
  }

  delay = F64(cars) * crossing
  if delay < start { return later(earliest, start + delay) }

  // A second is far more than any rounding.
  proof if is_covered { rounding_is_small(start, crossing, cars) }
  if start + delay + 1.0 < earliest { return earliest }
  var time = start
  for car in 0..cars {
    invariant identical(time, after_delays(start, crossing, car))

    time += crossing
  }

  later(earliest, time)
}

proof fn rounding_is_small(start: F64, crossing: F64, cars: Int) {
  require 0 <= cars <= 1 << 22, 0.0 <= crossing <= 3.0, 0.0 <= start <= 2e7

  claim 0.0 <= after_delays(start, crossing, cars) <= start + F64(cars) * (crossing + 1e-7)

  if cars > 0 { rounding_is_small(start, crossing, cars - 1) }
}

// Returns when a bus crosses, if no car that's ahead of it is in its way after `time`.
inline fn Stop.cross_junction(edit self, time: F64, crossing_seconds: F64) -> F64 {
  @junction_clear = time + cars_per_bus * crossing_seconds
  time
}

inline fn Fleet.serve_stop(edit self, number: Size, arrival: F64, k: Stream, riders: Riders) {
  if @noted_count > most_noted { @count_noted() }

  bus = @buses[number]
  place = Int(bus.row) + riders.stop
  var alighting = Int(@bound_for[place])
  if alighting == u8.max_value() { alighting += @overflow.get(place) else 0 }

  load = Int(bus.load) - alighting
  ready = later(arrival, @open[k].stop.last_departure) + F64(alighting) * alighting_seconds
  first = @open[k].next_rider
  (boarding, time) = @board(bus.row, ready, @plan.capacity - load, riders, first)

  (@buses[number].time, @buses[number].load) = (time, u32(load + boarding))
  edit open = @open[k]
  open.total_departure += F64(boarding) * time
  open.next_rider = first + boarding
  open.stop.last_departure = time
}

// Whether one addition does for several riders' boarding, as the top of this file says that it
// does. The prover can't follow a rounding that's exact, so that's left to tests.
spec fn Fleet.adds_at_once(self, ready: F64) -> Bool {
  if ready > @quick_boarding_after {
    every count in 0..=window {
      identical(ready + @boarding_delays[count], after_delays(ready, @plan.boarding_seconds, count))
    }
  }
}

// Returns how many riders get on, from the one numbered `first`, and when the bus leaves.
inline fn Fleet.board(
  edit self,
  row: Place,
  ready: F64,
  room: Int,
  riders: Riders,
  first: Size,
) -> (Int, F64) {
  spec call = Call { ready, room, boarding_seconds: (old @plan).boarding_seconds }
  spec is_covered = room >= 0 and first <= riders.arrivals.size and (old self).adds_at_once(ready)
  claim if is_covered {
    call.boards(riders.arrivals[first..], result.0)
      and identical(result.1, call.time_after(result.0))
  }

  // Each rider has to come before the one ahead is on. A whole window of them is noted, and the
  // next bus overwrites those who didn't board.
  var boarding = 0, time = ready
  is_quick = time > @quick_boarding_after
  if is_quick {
    arrivals = riders.arrivals[first..first + window]
    destinations = riders.destinations[first..first + window]
    boarding = min(mask_of(at => arrivals[at] > time + @boarding_delays[at]).trailing_zeros(), room)
    time += @boarding_delays[boarding]

    edit noted = @noted[@noted_count..@noted_count + window]
    for at in 0..window { noted[at] = row + u32(destinations[at]) }
    @noted_count += boarding
  }

  if not is_quick or boarding == window {
    while boarding < room and riders.arrivals[first + boarding] <= time {
      invariant if is_covered {
        0 <= boarding <= room
          and first + boarding <= riders.arrivals.size
          and identical(time, call.time_after(boarding))
          and every rider in 0..boarding {
            riders.arrivals[first + rider] <= call.time_after(rider)
          }
      }

      count_rider(edit @bound_for, edit @overflow, Int(row) + riders.destinations[first + boarding])
      time += @plan.boarding_seconds
      boarding += 1
    }
  }

  (boarding, time)
}

inline fn Fleet.count_noted(edit self) {
  for place in @noted[..@noted_count] { count_rider(edit @bound_for, edit @overflow, place) }
  @noted_count = 0
}

inline fn count_rider(edit bound_for: [u8], edit overflow: Map<Int, Int>, place: Int) {
  if bound_for[place] < u8.max_value() { bound_for[place] += 1 } else { overflow.increment(place) }
}

// Call this once every bus has been through the stop. It sends more until nobody is left there.
pub simd fn Fleet.close_stop(edit self, k: Stream, riders: Riders) {
  claim @has_given_up or @open[k].next_rider >= riders.count()

  simd512.enable()

  while @open[k].next_rider < riders.count() {
    if not @has_room_for(@buses.size) { return @give_up() }
    bus = @buses.size - 1
    @add_bus()

    // The cars and the earlier stops' riders are all gone, so only other buses can hold it up.
    var time = @buses[bus].time
    for at in 0..=riders.stop {
      has_junction = @has_junction(at)
      edit stop = if at < riders.stop { @closed[at] } else { @open[k].stop }
      if has_junction {
        time = stop.cross_junction(later(time, stop.junction_clear), @crossing_seconds)
      }

      time = later(time, stop.last_departure)
      stop.last_departure = time
    }

    @serve_stop(bus, time, k, riders)
  }

  @count_noted()
  open = @open[k]
  @closed.push(open.stop)
  @closed_waits.riders += riders.count()
  @closed_waits.seconds += open.total_departure - riders.total_arrival
}

// Returns the day's waits once every stop is closed, or none if this has given up.
pub fn Fleet.waits(self) -> Waits? {
  if @has_given_up { none } else { @closed_waits }
}
