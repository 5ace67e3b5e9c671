// Shows a week that has just been played. The week is already saved, so skipping it or reloading
// the page loses only the show. The panels read the goat and the plan from here, so that they all
// follow it together.
import math { pi }

import ./beats { Beat, beats_of, seconds_for }
import ./draw/choreography { Move, asleep, leap, playing, still_moment }
import ./draw/pose { floating }
import ./keeper
import ./motion
import ./rules/week { Week }

const leap_seconds = 0.65
const fast_speed = 3.0

var shown_week: Week? = none
var position = 0
pub var is_fast = false

// The seconds since this beat began, and how she was holding herself then.
var elapsed = leap_seconds
var departure = floating(0.0)

// For anyone who has asked for less motion, each beat is one still picture.
var is_still = motion.is_unwanted()

// This drives the stars and her drifting, and stops for a still picture.
pub var clock = 0.0

live all_beats = @shown_week.map(week => beats_of(week)) else []
pub live beat: Beat? = @all_beats.get(@position)
pub live is_playing = @beat is not none

pub live goat = @beat?.goat else keeper.nursery.goat
pub live plan = @shown_week?.last_plan() else keeper.next_plan

// The days of the latest week whose nights have been shown.
pub live days_done = if @shown_week is some(week) and @beat is some(now) {
  week.days[..now.nights_passed()].list()
} else {
  keeper.weeks.last()?.days else []
}

// The days that she has begun of a week that isn't over yet.
pub live days_this_week = if @shown_week is some(week) {
  week.days
} else if keeper.weeks.last() is some(week) and not week.is_finished() {
  week.days
} else {
  []
}

live duration = @beat.map(now => seconds_for(now.part, now.pastime)) else 1000.0
pub live has_arrived = @is_still or @elapsed >= leap_seconds

// A night fades in and out, so that a fast week doesn't flash.
pub live darkness = if @beat?.part == :night and not @is_still {
  (@elapsed / @duration * pi).sin()
} else {
  0.0
}

// During a game, the X-ray's marks pulse with her steps.
pub live glow = if @beat?.pastime is some(:play(_)) and not @is_still { @move.strain } else { 1.0 }

pub live move = if @has_arrived {
  routine()
} else {
  Move { pose: leap(@departure, routine().pose, @elapsed / leap_seconds) }
}

fn routine() -> Move {
  match @beat?.pastime else :float {
    :play(offer) if @is_still => playing(offer, still_moment(offer.game))
    :play(offer) => playing(offer, max(@elapsed - leap_seconds, 0.0) / (@duration - leap_seconds))
    :float => Move { pose: floating(@clock) }
    :nap => Move { pose: asleep(@clock) }
  }
}

pub fn play_week() {
  if @is_playing { return }
  keeper.play_week()
  go_to(0)
  @shown_week = keeper.weeks.last()
}

pub fn skip() { go_to(@all_beats.size) }
pub fn toggle_speed() { @is_fast = not @is_fast }

fn go_to(next: Int) {
  @departure = @move.pose
  @elapsed = 0.0
  @position = next
  if next >= @all_beats.size { @shown_week = none }
}

task keep_time {
  var last_frame = await Window.next_frame()
  loop {
    now = await Window.next_frame()

    // A hidden tab gets no frames, so a long gap counts as a short one.
    seconds = min(now - last_frame, 250.0) / 1000.0
    last_frame = now
    @is_still = motion.is_unwanted()
    if not @is_still { @clock += seconds }
    @elapsed += if @is_fast and @is_playing { seconds * fast_speed } else { seconds }
    if @is_playing and @elapsed >= @duration { go_to(@position + 1) }
  }
}
