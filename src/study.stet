// A study is one route and the plans to compare on it. The upper limits are far beyond any real
// route. They keep the simulation's clock finite, and every wait within an Int of milliseconds.
import json { Json }
import unicode

pub type Stops = Int where 2 <= it <= 1000
pub type HourlyCount = Int where 0 <= it <= 100_000
pub type Capacity = Int where it >= 1
pub type Delay = F64 where 0.0 <= it <= 3600.0, "must be 0 to 3600"
pub type Headway = F64 where 0.1 <= it <= 1440.0, "must be 0.1 to 1440"
pub type Price = Int where 0 <= it <= 1_000_000_000
pub type Name = Text where not as_seen(it).is_empty(), "can't be blank"

// The hourly counts are for an ordinary day, outside the rush hours.
pub data Route {
  stops: Stops,
  riders_per_hour: HourlyCount,  // on the whole route
  cars_per_hour: HourlyCount,    // at each junction
}

pub data Plan {
  name: Name,
  headway_minutes: Headway,
  peak_headway_minutes: Headway? = none,
  capacity: Capacity = 70,
  boarding_seconds: Delay = 3.0,
  bus_lane: Bool = false,
  cost_per_trip: Price? = none,
  cost_per_day: Price? = none,
}

pub data Study { route: Route, plans: List<Plan> }
  where plans.size >= 1, "there must be at least one plan",
    has_distinct_names(plans), "two plans have the same name"

pub Route is Json
pub Plan is Json
pub Study is Json

fn has_distinct_names(plans: [Plan]) -> Bool {
  Set.of(plans.map(plan => as_seen(plan.name))).size == plans.size
}

// What a reader can make out of a name in the table, which shows every control character as U+FFFD.
fn as_seen(name: Str) -> Text {
  var seen = ""
  for c in name.chars {
    if unicode.is_default_ignorable(c) or c.is_unsafe_to_print() or c == '\u{fffd}' { continue }
    seen.push_char(if c.is_space() { ' ' } else { c })
  }

  unicode.nfc(seen.trim())
}

// A misspelled field is refused, since a plan that silently took a default would be misjudged.
pub fn parse(source: [u8]) -> Study { json.decode_strict<Study>(source) }
