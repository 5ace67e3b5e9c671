// A week is shown as a row of beats: each day's morning, afternoon and night.
import ./film { Film }
import ./rules/anatomy { StrutId }
import ./rules/goat { Day, Goat, Pastime }
import ./rules/plan { Weekday }
import ./rules/week { Week }

pub type Part = morning | afternoon | night

// `goat` is how she is during the beat. At night that's with the night's bone already built.
pub data Beat {
  weekday: Weekday,
  part: Part,
  pastime: Pastime,
  goat: Goat,
  film: Film,
  wrapped: StrutId? = none,
}

pub fn beats_of(week: Week) -> List<Beat> {
  var beats = List<Beat>()
  for weekday, day in week.days {
    for part in Part.all { beats.push(beat_of(weekday, day, part)) }
  }

  beats
}

fn beat_of(weekday: Weekday, day: Day, part: Part) -> Beat {
  session = if part == :morning { day.morning } else { day.afternoon }
  if part == :night {
    changes = film.of_change(session.goat, day.woke_as)
    return Beat {
      weekday,
      part,
      pastime: :nap,
      goat: day.woke_as,
      film: changes,
      wrapped: day.wrapped,
    }
  }

  loads = film.of_presses(session.goat, session.presses)
  Beat { weekday, part, pastime: session.pastime, goat: session.goat, film: loads }
}

pub fn Beat.nights_passed(self) -> Int {
  if @part == :night { @weekday + 1 } else { @weekday }
}

pub table seconds_for(part: Part, pastime: Pastime) -> F64 {
  _      | :play(_) => 2.5
  _      | :float   => 1.5
  :night | :nap     => 1.25
  _      | :nap     => 0.75
}
