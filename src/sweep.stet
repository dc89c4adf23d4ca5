// One day of several plans at once, which gives `simulation.Day`'s results much sooner.
//
// Drawing the cars is most of a day's work. So this goes down the route once, with up to eight
// junctions open at a time, and every plan's buses share the cars and riders that are drawn.
import ./arrivals { expected_count }
import ./draws { Block, Draws, rows, streams }
import ./fleet { Fleet }
import ./riders { Riders }
import ./simulation { Conditions, Waits, peak_cars_factor, peak_riders_factor }
import ./study { Plan }
import ./traffic { Traffic, stream_of }

// Sixteen stops' riders are in memory at once. This many an hour at each takes about 3 MB.
const most_riders_per_stop = 1000.0

// Rough costs, in units of the time that `simulation.Day` takes over one car or rider.
const cost_of_stop = 300.0
const cost_of_row = 2.0
const cost_of_rider = 0.5

// Each plan in a sweep takes memory, and beyond this many, sharing the cars saves little more.
pub const most_plans = 16

// Whether a sweep fits in memory, and is likely to be quicker than a `Day` for each plan. Give it
// all of a study's plans and not a batch's, so that the threads can't change how a day is run.
pub fn suits(conditions: Conditions, plans: [Plan]) -> Bool {
  if conditions.most_riders_per_stop > most_riders_per_stop { return false }

  road_plans = min(plans.count(plan => not plan.bus_lane), most_plans)
  cars = if road_plans > 0 { expected_count(conditions.cars, peak_cars_factor) } else { 0.0 }
  riders = expected_count(conditions.riders_per_stop, peak_riders_factor)
  busy_streams = (conditions.seeds.size - 1).clamp(1, streams)

  cost_of_stop + cost_of_row * cars / F64(busy_streams) + cost_of_rider * riders
    < F64(road_plans) * cars + F64(min(plans.size, most_plans)) * riders
}

pub type Sweep {
  conditions: Conditions,
  traffic: Box<Traffic>,
  open_riders: [Riders; streams],   // Those at the stop after each stream's junction.
  drawn_riders: [Riders; streams],  // Those at the stops that are opened next.
  rider_draws: Box<Draws> = Box.of(Draws()),
  rider_block: Box<Block> = Box.of(Block {}),
  fleets: List<Fleet>,
  opened_stops: Size = 0,
}

pub fn Sweep.new(take conditions: Conditions, plans: [Plan]) -> Sweep {
  fleets = plans.map(plan => Fleet(plan, conditions))
  traffic = Box.of(Traffic(conditions.cars, peak_cars_factor, conditions.crossing_seconds))
  nobody = [Riders(); streams]
  Sweep { conditions, traffic, open_riders: nobody, drawn_riders: nobody, fleets }
}

pub fn Sweep.cancel(edit self, plan: Size) { @fleets[plan].give_up() }

// Returns a plan's waits once the day is over, or none if they have to be left to `simulation.Day`.
pub fn Sweep.waits(self, plan: Size) -> Waits? { @fleets[plan].waits() }

// Does about this many more steps, and says whether the day is over. As in `simulation.Day`,
// there's one for each rider, each car and each call at a stop.
pub fn Sweep.advance(edit self, steps: Size) -> Bool {
  var done = 0
  while done < steps {
    needs_cars = @fleets.any(fleet => is_on_road(fleet))
    has_more_stops =
      @opened_stops < @conditions.seeds.size and @fleets.any(fleet => not fleet.has_given_up)

    if has_more_stops and (@traffic.has_room() or not needs_cars) {
      done += @open_stop(needs_cars)
    } else if needs_cars and @traffic.open_streams != 0 {
      done += @move_traffic(steps - done)
    } else {
      return true
    }
  }

  false
}

fn is_on_road(fleet: Fleet) -> Bool { not fleet.plan.bus_lane and not fleet.has_given_up }

// Opens the next stop, and the junction before it. The junction after the last stop at which anyone
// boards can't change a wait, so it's never opened.
fn Sweep.open_stop(edit self, needs_cars: Bool) -> Int {
  stop = @opened_stops
  @opened_stops += 1
  if stop > 0 and needs_cars { @traffic.open(@conditions.seeds[stop - 1].cars) }

  if stop % streams == 0 {
    riders.draw(@conditions, stop, edit @drawn_riders, edit @rider_draws, edit @rider_block)
  }

  // A stop uses the stream of the junction before it. The first has none, so it borrows the first
  // junction's, which is free because every fleet closes that stop as soon as it's opened.
  k = stream_of(if stop == 0 { 0 } else { stop - 1 })
  edit waiting = @open_riders[k]
  swap(edit waiting, edit @drawn_riders[stop % streams])
  var done = waiting.count() + 1
  for edit fleet in @fleets {
    if not fleet.has_given_up { done += fleet.open_stop(k, waiting) }
  }

  done
}

// Runs until a junction closes, or for about this many steps.
fn Sweep.move_traffic(edit self, steps: Int) -> Int {
  var done = 0
  while done < steps {
    done += rows * streams
    @traffic.advance()
    for edit fleet in @fleets {
      if is_on_road(fleet) { done += fleet.follow(@traffic, @open_riders) }
    }

    k = stream_of(@traffic.closed)
    if @traffic.close_first() {
      for edit fleet in @fleets {
        if is_on_road(fleet) { fleet.close_stop(k, @open_riders[k]) }
      }

      break
    }
  }

  done
}
