// What a plan costs for a day.
import ./study { Plan }
import ./timetable

pub type Cost = Int where it >= 0

pub fn is_priced(plan: Plan) -> Bool {
  plan.cost_per_trip is not none or plan.cost_per_day is not none
}

pub fn daily_cost(plan: Plan) -> Cost {
  (plan.cost_per_day else 0) + timetable.trips(plan) * (plan.cost_per_trip else 0)
}
