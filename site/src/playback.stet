// Plays the days that the keeper has asked for. Each is saved as it's first shown or skipped, so a
// reload loses the rest of its show, and leaves the later days unplayed.
import ./animation
import ./beats { Beat, Part, beats_of }
import ./keeper
import ./rules/nursery { Story }
import ./rules/plan { days_in_week }
import ./rules/week { Week, weeks_of }
import ./taps

const fast_speed = 3.0

// This ends with the day that's being shown.
pub var shown_week: Week? = none
var position = 0
pub var is_fast = false
var is_paused = false

// Her life when the button was pressed, and the week that the asked days are in, counted from 1.
pub var weeks_before: List<Week> = []
pub var week_number = 0

// How many of the days that were asked for are still to begin.
var days_to_come = 0
pub var is_stopping = false

// The story as this tab left it when the day began.
var seen = Story {}

live all_beats = @shown_week.map(week => beats_of(week)) else []
pub live beat: Beat? = @all_beats.get(@position)
pub live is_playing = @beat is not none

// A week is played up to Sunday, from whichever day is next.
pub type Span = day | week

pub fn play(span: Span) {
  if @is_playing { return }
  keeper.play_day()

  // Another tab may have flown her since this one last looked.
  if keeper.nursery.is_on_earth { return }
  lived = keeper.nursery.days.size - 1
  @weeks_before = weeks_of(keeper.nursery.days[..lived])
  @week_number = keeper.weeks.size
  @days_to_come = if span == :week { days_in_week - 1 - lived % days_in_week } else { 0 }
  @is_stopping = false

  // Skip is back, and works at once.
  taps.trust_places()
  show_latest_day()
}

pub fn stop_tonight() {
  @days_to_come = 0
  @is_stopping = true
}

pub fn skip() {
  if @days_to_come > 0 { play_on(@days_to_come) }
  end()
}

// Ends the show at once, and leaves any days that are still to come unplayed.
pub fn end() {
  // Skip and Stop tonight go, and the page may move a Play button to where they stood.
  taps.distrust_place_of("#watch")
  @days_to_come = 0
  go_to(none, 0)
}

pub fn toggle_speed() { @is_fast = not @is_fast }
pub fn set_paused(is_on: Bool) { @is_paused = is_on }

fn advance() {
  if @position + 1 < @all_beats.size {
    go_to(@shown_week, @position + 1)
  } else if @days_to_come > 0 and play_on(1) {
    @days_to_come -= 1
    show_latest_day()
  } else {
    end()
  }
}

fn play_on(days: Int) -> ignorable Bool {
  @shown_week is some(week) and keeper.play_on(week.last_plan(), days, @seen)
}

fn show_latest_day() {
  week = keeper.weeks.last() else panic("she has just lived a day")
  @seen = keeper.story_so_far
  go_to(week, (week.days.size - 1) * Part.all.size)
}

fn go_to(week: Week?, next: Int) {
  @shown_week = week
  @position = next
  animation.begin(@beat)
}

// `play_on` can't tell if another tab has started over and then played the very same days.
task give_way_to_another_tab {
  run while not keeper.story_so_far.is_as_far_as(@seen)

  @days_to_come = 0
}

fn speed() -> F64 {
  if @is_paused { 0.0 } else if @is_fast and @is_playing { fast_speed } else { 1.0 }
}

task keep_time {
  var last_frame = await Window.next_frame()
  loop {
    now = await Window.next_frame()

    // A hidden tab gets no frames, so a long gap counts as a short one.
    seconds = min(now - last_frame, 250.0) / 1000.0
    last_frame = now
    animation.pass(seconds, speed())
    if animation.is_beat_over() { advance() }
  }
}
