// One day of several plans at once, which gives `simulation.Day`'s results much sooner.
//
// Drawing the cars is most of a day's work. So this goes down the route once, with up to eight
// junctions open at a time, and every plan's buses share the cars and riders that are drawn.
import arrays
import ./draws { Block, Draws, rows, streams }
import ./fleet { Fleet }
import ./lane { Wait }
import ./riders { Riders }
import ./simulation { Conditions, peak_cars_factor }
import ./study { Plan }
import ./traffic { Traffic, stream_of }

// A stop's riders are all in memory at once, so a day with more than this an hour is given up.
const most_riders_per_stop = 3000.0

pub type Sweep {
  conditions: Conditions,
  traffic: Box<Traffic>,
  open_riders: [Riders; streams],   // Those at the stop after each stream's junction.
  drawn_riders: [Riders; streams],  // Those at the stops that are opened next.
  rider_draws: Box<Draws> = Box.of(Draws()),
  rider_block: Box<Block> = Box.of(Block {}),
  fleets: List<Fleet>,
  opened_stops: Size = 0,
}

pub fn Sweep.new(take conditions: Conditions, plans: [Plan]) -> Sweep {
  var fleets = plans.map(plan => Fleet(plan, conditions))
  if conditions.riders_per_stop > most_riders_per_stop {
    for edit fleet in fleets { fleet.give_up() }
  }

  traffic = Box.of(Traffic(conditions.cars, peak_cars_factor, conditions.crossing_seconds))
  nobody: [Riders; streams] = arrays.filled_by(_ => Riders())
  Sweep { conditions, traffic, open_riders: nobody, drawn_riders: nobody, fleets }
}

pub fn Sweep.cancel(edit self, plan: Size) { @fleets[plan].give_up() }

// Returns a plan's result once the day is over, or none if it has to be left to `simulation.Day`.
pub fn Sweep.average_wait(self, plan: Size) -> Wait? { @fleets[plan].average_wait() }

// Draws about this many more riders and cars, and says whether the day is over.
pub fn Sweep.advance(edit self, steps: Size) -> Bool {
  var done = 0
  while done < steps {
    needs_cars = @fleets.any(fleet => is_on_road(fleet))
    has_more_stops =
      @opened_stops < @conditions.seeds.size and @fleets.any(fleet => not fleet.has_given_up)

    if has_more_stops and (@traffic.has_room() or not needs_cars) {
      done += @open_stop(needs_cars)
    } else if needs_cars and @traffic.open_streams != 0 {
      done += @move_traffic(steps - done)
    } else {
      return true
    }
  }

  false
}

fn is_on_road(fleet: Fleet) -> Bool { not fleet.plan.bus_lane and not fleet.has_given_up }

// Opens the next stop, and the junction before it. The junction after the last stop at which anyone
// boards can't change a wait, so it's never opened.
fn Sweep.open_stop(edit self, needs_cars: Bool) -> Int {
  stop = @opened_stops
  @opened_stops += 1
  if stop > 0 and needs_cars { @traffic.open(@conditions.seeds[stop - 1].cars) }

  if stop % streams == 0 {
    riders.draw(@conditions, stop, edit @drawn_riders, edit @rider_draws, edit @rider_block)
  }

  k = stream_of(max(stop - 1, 0))
  edit waiting = @open_riders[k]
  swap(edit waiting, edit @drawn_riders[stop % streams])
  for edit fleet in @fleets {
    if not fleet.has_given_up { fleet.open_stop(k, waiting) }
  }

  waiting.count() + 1
}

// Runs until a junction closes, or about this many cars have been drawn.
fn Sweep.move_traffic(edit self, steps: Int) -> Int {
  var done = 0
  while done < steps {
    done += rows * streams
    @traffic.advance()
    for edit fleet in @fleets {
      if is_on_road(fleet) { fleet.follow(@traffic, @open_riders) }
    }

    k = stream_of(@traffic.closed)
    if @traffic.close_first() {
      for edit fleet in @fleets {
        if is_on_road(fleet) { fleet.close_stop(k, @open_riders[k]) }
      }

      break
    }
  }

  done
}
