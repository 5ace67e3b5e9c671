// A save is replayed, so a change to any of the rules' numbers changes goats that people have
// already raised. These tests hold one long save to the figures that it gave in the first version.
// If they fail, don't write the figures afresh: keep the old rules for the saves that were made
// under them.
import json

import ./anatomy { Leg }
import ./checkup { examine }
import ./games { Game }
import ./kid { Kid }
import ./nursery { Nursery }
import ./samples { pebble_after }
import ./story { Story }
import ./strut { thickest, thinnest }
import ./week { Week, total_flows }

// She's played with carelessly, neglected until some struts are as thin as they can be, and then
// trained until she flies. The keeper also asks for the trip too soon, and for a week after it.
const deeds: Str = embed "old_save/deeds.json"

const pebble_figures: Str = embed "old_save/pebble.txt"
const cinder_figures: Str = embed "old_save/cinder.txt"
const toffee_figures: Str = embed "old_save/toffee.txt"

// The text that the browser has stored.
pub fn old_save(kid: Str) -> Text { "\{\"kid\":\"{kid}\",\"deeds\":{deeds}}" }

fn replayed(kid: Str) -> Nursery {
  story = json.try_decode<Story>(old_save(kid)) else panic("an old save can no longer be read")
  story.replay()
}

fn columns(numbers: [Int], width: Int) -> Text {
  numbers.map(number => "{number}".pad_start(width)).join("")
}

// The presses and the comfort are added up over the week's playtimes. A small change to one of them
// might make no difference to this goat's bones, and still change someone else's.
fn row(week: Week) -> Text {
  (body, mood) = (week.last_goat().body, week.last_goat().mood)
  pressed = week.sessions().sum(it => it.presses.sum())
  comfort =
    week.sessions().sum(it => it.goat.opinions(week.last_plan()).sum(opinion => opinion.comfort))
  calcium = [body.food, body.blood, body.bone(), body.waste, total_flows(week.days).wanted]
  columns(calcium + [examine(body).mass, pressed, comfort, mood.energy], 8)
    + " |{columns(Game.all.map(game => week.times_played(game)), 2)}"
    + " |{columns(Game.all.map(game => mood.novelty(game)), 4)}"
}

const headings = "    food    body    bone   waste  wanted weakest pressed comfort  energy | times played  | novelty"

// A row for each week, and then the struts of each leg at the end.
fn figures(nursery: Nursery) -> List<Text> {
  masses = nursery.goat.body.masses()
  [headings]
    + nursery.weeks().map(row)
    + Leg.all.map(leg => leg.name.pad_end(10) + columns(masses[Int(leg) * 12..][..12], 5))
}

test "an old save gives each kid just the figures that it always has" {
  (kid, expected) =
    each(("pebble", pebble_figures), ("cinder", cinder_figures), ("toffee", toffee_figures))
  nursery = replayed(kid)
  rows = figures(nursery)
  expect rows.size == expected.lines().size
  for number, line in expected.lines() { expect rows[number] == line }
  expect nursery.is_on_earth
}

test "the old save meets every game and every limit, so that no number is left out of it" {
  weeks = replayed(each(Kid.all).name).weeks()
  bodies = weeks.flat_map(week => week.days.map(day => day.woke_as.body))
  expect Game.all.all(game => weeks.any(week => week.times_played(game) > 0))
  expect bodies.any(body => body.masses().has(thinnest))
  expect bodies.any(body => body.masses().has(thickest))
  expect weeks.any(week => total_flows(week.days).eaten < 7 * week.last_plan().ration.calcium)
}

test "a day that was saved before there was a wrap has none" {
  floor = `"floor":{"toys":["climbing_ramp","trampoline",null]},"bags":{"left":0,"right":0}`
  rest = `"ration":"hearty","rest_days":[false,false,false,false,false,false,true]`
  text = "\{\"kid\":\"pebble\",\"deeds\":[\{\"play_day\":\{{floor},{rest}}}]}"
  expect json.try_decode<Story>(text) == pebble_after(1)
}
