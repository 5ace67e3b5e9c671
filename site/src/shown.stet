// What the panels may tell. A day is saved before it's shown, so during a show the save is ahead of
// the pictures. The panels read from here, so that they follow the show together and give nothing
// away.
import ./keeper
import ./playback

pub live goat = playback.beat?.goat else keeper.nursery.goat
pub live plan = playback.week?.last_plan() else keeper.next_plan

// The ledger adds up the latest week, even a finished one, but only the nights that have been
// shown.
pub live ledger_days = if playback.week is some(week) and playback.beat is some(now) {
  week.days[..now.nights_passed()].list()
} else {
  keeper.weeks.last()?.days else []
}

// A day can't be changed once it has begun. Sunday's end frees all seven for the next week.
pub live locked_days = if playback.week is some(week) {
  week.days
} else if keeper.weeks.last() is some(week) and not week.is_finished() {
  week.days
} else {
  []
}

// The diary takes in a show's days only once it's over.
pub live diary_weeks = playback.show?.weeks_before else keeper.weeks
