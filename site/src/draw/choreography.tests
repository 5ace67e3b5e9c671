import ../rules/games { Game }
import ./scenery { floor_level, height, width }

test "in every game she moves without a jump, and stays above the floor and in the picture" {
  offer = Offer { game: each(Game.all), pad: each(1, 2) }
  for frame in 1..=200 {
    (before, now) = (playing(offer, F64(frame - 1) / 200.0), playing(offer, F64(frame) / 200.0))
    expect (now.pose.place() - before.pose.place()).length() < 10.0
    expect 30.0 < now.pose.x < width - 40.0 and 60.0 < now.pose.y < floor_level - 25.0
  }
}

test "a leap begins and ends at its two poses" {
  (from, to) = (asleep(0.0), playing(Offer { game: :tug, pad: 2 }, 0.0).pose)
  expect leap(from, to, 0.0) == from
  expect (leap(from, to, 1.0).place() - to.place()).length() < 0.001
}
