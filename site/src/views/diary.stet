// A table of the weeks that she has lived or begun.
import fields
import extra/data_table

import ../rules/checkup { examine }
import ../rules/games { Game }
import ../rules/plan { days_in_week }
import ../rules/strut { percent_of_earth }
import ../rules/week { Week }
import ../shown
import ../weekdays { short_name }

data Entry {
  week: Int,
  days: Int,
  games: Text,
  floats: Int,
  rests: Int,
  rocks: Text,
  feed: Text,
  bone: Int,
  weakest: Int,
}

pub Entry is fields.Fields

fn entry_for(number: Int, week: Week) -> Entry {
  Entry {
    week: number,
    days: week.days.size,
    games: tally(week),
    floats: week.times_floated(),
    rests: week.days_rested(),
    rocks: changes(week.days.map(day => "{day.plan.bags.left} left, {day.plan.bags.right} right")),
    feed: changes(week.days.map(day => "{day.plan.ration.label}")),
    bone: week.bone_gained(),
    weakest: percent_of_earth(examine(week.last_goat().body).mass),
  }
}

// Monday's setting, and then each one that differs from the day before.
fn changes(by_day: [Text]) -> Text {
  var text = by_day[0]
  for day in 1..by_day.size {
    if by_day[day] != by_day[day - 1] { text.add("; {by_day[day]} from {short_name(day)}") }
  }

  text
}

fn title(entry: Entry) -> Text {
  if entry.days == days_in_week { return "Week {entry.week}" }
  "Week {entry.week} ({entry.days.with_noun("day", "days")})"
}

fn tally(week: Week) -> Text {
  played = Game.all.filter(game => week.times_played(game) > 0)
  if played.is_empty() { return "None" }
  played.map(game => "{game.label} ×{week.times_played(game)}").join(", ")
}

pub view Diary() {
  live weeks = shown.diary_weeks
  live entries = List.filled_by(@weeks.size, i => entry_for(i + 1, @weeks[i]))
  live columns = [
    data_table.column("week", "Week"),
    data_table.column("games", "Games", sortable: false),
    data_table.column("floats", "Floats", numeric: true),
    data_table.column("rests", "Rest days", numeric: true),
    data_table.column("rocks", "Rocks", sortable: false),
    data_table.column("feed", "Feed", sortable: false),
    data_table.column("bone", "Bone gained", numeric: true),
    data_table.column("weakest", "Weakest strut", numeric: true),
  ]

  live table = data_table.table(@entries, entry => "{entry.week}", @columns, default_sort: "-week")

  if not @entries.is_empty() {
    <section class="panel diary">
      <h2>"The keeper's diary"</h2>
      <data_table.Table table={@table} label="The keeper's diary">
        view cell(entry, field) {
          match field {
            "week" => "{title(entry)}"
            "bone" => "{entry.bone.with_commas()} mg"
            "weakest" => "{entry.weakest}%"
            else => "{@table.cell_text(entry, field)}"
          }
        }
      </data_table.Table>
      if @table.page_count > 1 { <data_table.Footer table={@table}/> }
    </section>
  }
}
