// A whole week by one plan, worked out with no nursery.
pub fn live_week(edit goat: Goat, plan: Plan) -> Week {
  var days = List<Day>()
  for is_rest_day in plan.rest_days { days.push(goat.live_day(plan, is_rest_day)) }
  Week { days }
}
