import ./rules/plan { Plan, floor_of }
import ./rules/week { live_week }

test "each beat's X-ray marks what its own game loaded, and the night's marks both" {
  var goat = Goat(:pebble)
  week = live_week(edit goat, Plan { floor: floor_of([:skid_ramp, :boulder, :trampoline]) })
  beats = beats_of(week)
  expect beats.size == 21 and beats[20].goat == goat

  // She bounces and then shoves. Only bouncing loads strut 47, a backward brace in a hind cannon,
  // and only shoving loads strut 2, the forward brace of an arm that leans forward.
  expect beats[..3].map(beat => beat.film.marks[47]) == [:thickening, :holding, :thickening]
  expect beats[..3].map(beat => beat.film.marks[2]) == [:holding, :thickening, :thickening]
}
