// What the keeper should learn from the week that has just ended.
import ./checkup { examine }
import ./week { Week, total_flows }

pub table Tip | words: Str {
  ready       | "Every strut looks strong enough. Take her for her Earth checkup!"
  no_games    | "She played no games, so nothing new pressed on her legs."
  empty_store | "The food store ran out, and only compost refills it. Feed her less when she's building little."
  tired       | "She got tired, and a tired kid steps too softly. Give her another day of rest."
  bored       | "She'd often rather float. Put away a stale toy, and bring out a fresh one."
  too_easy    | "Her struts are outgrowing these games. Add moon rocks to her saddlebags, or change the toys."
  hungry      | "Her bones wanted more calcium than she could spare. Richer feed would help."
  no_gain     | "She lost as much bone as she built, or more. The Earth checkup will tell you which game she needs."
  going_well  | "That went well. The Earth checkup will tell you which strut needs her next."
}

// Below this vigor a game counts as weary, and below this many milligrams a week counts as idle.
const weary_vigor = 80
const idle_week = 1500

// The most pressing news comes first. Advice to change the bags or the feed goes by Sunday's plan.
pub fn tip_for(week: Week) -> Tip {
  // The keeper is never told that a week went well unless it left her with more bone.
  claim if result == :going_well { week.last_goat().body.bone() > week.first_goat().body.bone() }

  // Nor that the store ran out, if she had all her feed on every day.
  claim if result == :empty_store {
    week.days.any(day => day.flows.eaten < day.plan.ration.calcium)
  }

  flows = total_flows(week.days)
  sunday = week.last_plan()
  weary_games =
    week.sessions().count(it => it.pastime is :play(_) and it.goat.mood.vigor() < weary_vigor)
  missed_supper = week.days.any(day => day.flows.eaten < day.plan.ration.calcium)

  if examine(week.last_goat().body).is_passed() { return :ready }
  if week.games_played() == 0 { return :no_games }
  if missed_supper and flows.built < flows.wanted { return :empty_store }
  if weary_games >= 3 { return :tired }
  if week.times_floated() >= 3 { return :bored }
  if flows.wanted < idle_week and not sunday.bags.are_full() { return :too_easy }
  if flows.built * 4 < flows.wanted * 3 and sunday.ration != :rich { return :hungry }
  if week.bone_gained() > 0 { :going_well } else { :no_gain }
}
