// What each plan costs for a day.
import ./study { Plan }
import ./timetable

pub type Cost = Int where it >= 0

// The costs that the plans are judged at. They only have trips if they're compared by cost.
pub data Pricing { costs: List<Cost>, trips: List<Size>? }

pub data Unpriced { name: Text }

// To compare plans by their waits alone, they're all given the same cost.
pub fn ignored(plans: [Plan]) -> Pricing {
  Pricing { costs: List.filled(plans.size, 0), trips: none }
}

// Fails for the first plan that gives no cost.
pub fn of_plans(plans: [Plan]) -> Pricing {
  if plans.first_where(plan => not is_priced(plan)) is some(plan) {
    fail Unpriced { name: plan.name }
  }

  trips: List<Size> = plans.map(plan => timetable.trips(plan))
  Pricing { costs: List.filled_by(plans.size, at => daily_cost(plans[at], trips[at])), trips }
}

fn is_priced(plan: Plan) -> Bool {
  plan.cost_per_trip is not none or plan.cost_per_day is not none
}

fn daily_cost(plan: Plan, trips: Size) -> Cost {
  (plan.cost_per_day else 0) + trips * (plan.cost_per_trip else 0)
}
