// How she moves and how the pictures glow, from frame to frame. playback.stet keeps the time, and
// says when each beat begins.
import math { pi }

import ./beats { Beat, Part, seconds_for }
import ./draw/choreography { Move, asleep, leap, playing, still_moment }
import ./draw/pose { floating }
import ./motion
import ./rules/goat { Pastime }

const leap_seconds = 0.65

// What she does in a beat, and for how long.
data Cue { part: Part, pastime: Pastime, seconds: F64 }

// There's none between shows, when she floats for as long as she's left to.
var cue: Cue? = none

// The seconds since the cue last changed, and how she was holding herself then.
var elapsed = leap_seconds
var departure = floating(0.0)

// For anyone who has asked for less motion, each beat is one still picture.
var is_still = motion.is_unwanted()

// This drives the stars and her drifting, and stops for a still picture.
pub var clock = 0.0

// She leaps from where she is into this beat, or back to floating.
pub fn begin(beat: Beat?) {
  @departure = @move.pose
  @elapsed = 0.0
  @cue = beat.map(it => Cue {
    part: it.part,
    pastime: it.pastime,
    seconds: seconds_for(it.part, it.pastime),
  })
}

// `speed` is the beat's own, and doesn't change the stars or her drifting.
pub fn pass(seconds: F64, speed: F64) {
  @is_still = motion.is_unwanted()
  if not @is_still { @clock += seconds }
  @elapsed += seconds * speed
}

pub fn is_beat_over() -> Bool { @cue is some(cue) and @elapsed >= cue.seconds }

pub live has_arrived = @is_still or @elapsed >= leap_seconds

// A night fades in and out, so that a fast week doesn't flash.
pub live darkness = if @cue is some(cue) and cue.part == :night and not @is_still {
  (@elapsed / cue.seconds * pi).sin()
} else {
  0.0
}

// During a game, the X-ray's marks pulse with her steps.
pub live glow = if @cue?.pastime is some(:play(_)) and not @is_still { @move.strain } else { 1.0 }

pub live move = if @has_arrived {
  routine()
} else {
  Move { pose: leap(@departure, routine().pose, @elapsed / leap_seconds) }
}

fn routine() -> Move {
  now = @cue else return Move { pose: floating(@clock) }
  match now.pastime {
    :play(offer) if @is_still => playing(offer, still_moment(offer.game))
    :play(offer) => playing(offer, max(@elapsed - leap_seconds, 0.0) / (now.seconds - leap_seconds))
    :float => Move { pose: floating(@clock) }
    :nap => Move { pose: asleep(@clock) }
  }
}
