// What the page calls the days of the week.
import ./rules/plan { Weekday }

pub const day_names: List<Text> = [
  "Monday", "Tuesday", "Wednesday", "Thursday", "Friday", "Saturday", "Sunday",
]

pub fn short_name(day: Weekday) -> Text { day_names[day].first_bytes(3) }
