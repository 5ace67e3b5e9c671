// Plays the days that the keeper has asked for, as a show. Each is saved as it's first shown or
// skipped, so a reload loses the rest of its show, and leaves the later days unplayed.
import ./animation
import ./beats { Beat, Part, beats_of }
import ./keeper
import ./rules/plan { days_in_week }
import ./rules/story { Story }
import ./rules/week { Week, weeks_of }
import ./taps

// One press of a Play button, until its last night ends or it's skipped.
pub data Show {
  // Her life when the button was pressed, and the week that's being played, counted from 1.
  weeks_before: List<Week>,
  week_number: Int,

  // That week, up to the day that's being shown, and which of its beats this is.
  week: Week,
  position: Int,

  // The story as this tab left it when that day began.
  seen: Story,

  // How many of the days that were asked for are still to begin.
  days_to_come: Int,
  is_stopping: Bool = false,
}

pub var show: Show? = none

// These two set the pace, and last from one show to the next.
pub var is_fast = false
var is_paused = false

pub live is_playing = @show is not none
pub live week: Week? = @show?.week
live all_beats = @week.map(it => beats_of(it)) else []
pub live beat: Beat? = if @show is some(show) { @all_beats[show.position] } else { none }

// A week is played up to Sunday, from whichever day is next.
pub type Span = day | week

pub fn play(span: Span) {
  if @is_playing { return }
  keeper.play_day()

  // Another tab may have flown her since this one last looked.
  if keeper.nursery.is_on_earth { return }
  lived = keeper.nursery.days.size - 1
  latest = latest_week()
  @show = Show {
    weeks_before: weeks_of(keeper.nursery.days[..lived]),
    week_number: keeper.weeks.size,
    week: latest,
    position: last_morning(latest),
    seen: keeper.story_so_far,
    days_to_come: if span == :week { days_in_week - latest.days.size } else { 0 },
  }

  taps.note(:show_began)
  animation.begin(@beat)
}

fn latest_week() -> Week { keeper.weeks.last() else panic("she has just lived a day") }

fn last_morning(week: Week) -> Int { (week.days.size - 1) * Part.all.size }

pub fn stop_tonight() {
  if edit @show is some(show) {
    show.days_to_come = 0
    show.is_stopping = true
  }
}

pub fn skip() {
  if @show is some(show) and show.days_to_come > 0 { play_on(show, show.days_to_come) }
  end()
}

// Ends the show at once, and leaves any days that are still to come unplayed.
pub fn end() {
  taps.note(:show_ended)
  @show = none
  animation.begin(none)
}

// Saves more days by the show's own plan. Returns false if another tab has moved the story on.
fn play_on(show: Show, days: Int) -> ignorable Bool {
  keeper.play_on(show.week.last_plan(), days, show.seen)
}

fn advance() {
  if step_to_next_beat() or step_to_next_day() { animation.begin(@beat) } else { end() }
}

// Each of these returns false if there's nothing to step to.
fn step_to_next_beat() -> Bool {
  beat_count = @all_beats.size
  if edit @show is some(show) and show.position + 1 < beat_count {
    show.position += 1
    return true
  }

  false
}

fn step_to_next_day() -> Bool {
  is_saved = @show is some(show) and show.days_to_come > 0 and play_on(show, 1)
  if not is_saved { return false }
  (latest, story) = (latest_week(), keeper.story_so_far)
  if edit @show is some(show) {
    show.position = last_morning(latest)
    show.week = latest
    show.seen = story
    show.days_to_come -= 1
  }

  true
}

// `play_on` can't tell if another tab has started over and then played the very same days.
task give_way_to_another_tab {
  run while @show is some(it) and not keeper.story_so_far.is_as_far_as(it.seen)

  if edit @show is some(show) { show.days_to_come = 0 }
}

pub fn toggle_speed() { @is_fast = not @is_fast }
pub fn set_paused(is_on: Bool) { @is_paused = is_on }

const fast_speed = 3.0

fn speed() -> F64 {
  if @is_paused { 0.0 } else if @is_fast and @is_playing { fast_speed } else { 1.0 }
}

task keep_time {
  var last_frame = await Window.next_frame()
  loop {
    now = await Window.next_frame()

    // A hidden tab gets no frames, so a long gap counts as a short one.
    seconds = min(now - last_frame, 250.0) / 1000.0
    last_frame = now
    animation.pass(seconds, speed())
    if animation.is_beat_over() { advance() }
  }
}
