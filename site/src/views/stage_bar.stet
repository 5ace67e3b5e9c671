// What's happening in the nursery, in words, and the buttons that play a day or a week.
import icons { Icon }

import ../beats { Beat }
import ../gestures
import ../keeper
import ../playback { Span }
import ../rules/anatomy { strut_name }
import ../rules/checkup { examine }
import ../rules/tips { Tip, tip_for }
import ../rules/week { Week }
import ../shown
import ../taps
import ../weekdays { day_names }

pub view StageBar() {
  <div class="stage-bar">
    <div class="caption" role="status" aria-busy={playback.is_playing}>
      if playback.beat is some(beat) { <Commentary beat={beat}/> } else { <WeekSummary/> }
    </div>
    <Controls/>
  </div>
}

// Skip and Stop tonight have a row of their own, whose place is distrusted when the show ends. If
// one has the focus then, that goes to the group, where a late key does nothing.
view Controls() {
  var last_played = Span.week
  live weeks = keeper.weeks.size
  live days = shown.locked_days.size

  fn play(span: Span) {
    if taps.is_stray() { return }
    @last_played = span
    gestures.leave_toys()
    playback.play(span)

    // The button is now disabled, and would lose the focus.
    Window.focus("controls")
  }

  fn skip() {
    if taps.is_stray() { return }
    playback.skip()
    Window.focus(if @last_played == :week { "play" } else { "play-day" })
  }

  <div id="controls" class="controls" role="group" aria-label="Play" tabindex="-1">
    <div class="ask">
      <button id="play-day" disabled={playback.is_playing} on.click={play(:day)}>
        if playback.beat is some(beat) {
          "{day_names[beat.weekday]}…"
        } else {
          "Play {day_names[@days]}"
        }
      </button>
      <button id="play" class="primary" disabled={playback.is_playing} on.click={play(:week)}>
        <Icon name={icons.play}/>
        if playback.show is some(show) {
          "Week {show.week_number}…"
        } else if @days == 0 {
          "Play week {@weeks + 1}"
        } else {
          "Finish week {@weeks}"
        }
      </button>
    </div>
    if playback.show is some(show) {
      <div id="watch" class="watch">
        <button aria-pressed={playback.is_fast} on.click={playback.toggle_speed()}>"Fast"</button>
        <button aria-pressed={show.is_stopping} on.click={playback.stop_tonight()}>
          "Stop tonight"
        </button>
        <button on.click={skip()}>"Skip"</button>
      </div>
    }
  </div>
}

view Commentary(beat: Beat) {
  <strong>"{day_names[beat.weekday]} {beat.part.name}"</strong>
  <span>{describe(beat)}</span>
}

fn describe(beat: Beat) -> Text {
  (thickening, thinning) = (beat.film.count(:thickening), beat.film.count(:thinning))
  if beat.part == :night {
    wrap = beat.wrapped.map(id => " Wrapped: {strut_name(id)}.") else ""
    return "Struts: {thickening} thicker, {thinning} thinner.{wrap}"
  }

  match beat.pastime {
    :play(offer) => "{offer.game.label} loads {thickening.with_noun("strut", "struts")}."
    :float => "No game tempts her, so she floats."
    :nap => "She rests, and tonight her struts can build three times as fast."
  }
}

fn hint_for(week: Week) -> Str {
  if week.is_finished() { return tip_for(week).words }
  if examine(week.last_goat().body).is_passed() { return Tip.ready.words }
  "Change anything for the days that are left."
}

view WeekSummary() {
  if keeper.weeks.last() is some(week) {
    games = week.games_played().with_noun("game", "games")
    floats = week.times_floated().with_noun("float", "floats")
    so_far = if week.is_finished() { "" } else { ", after {day_names[week.days.size - 1]}" }
    <strong>"Week {keeper.weeks.size}{so_far}: {games}, {floats}"</strong>
    <span>{hint_for(week)}</span>
  } else {
    <strong>"{keeper.name} would rather float"</strong>
    <span>
      "But floating builds no bone. Pick a toy below, put it on a pad, and then play her first week."
    </span>
  }
}
