// What a keeper can do, which is all that a save records.
import json { Json }

import ./plan { Plan }

// Older saves have whole weeks, which are seven days by one plan.
pub type Deed = play_week(Plan) | play_day(Plan) | examine | fly

pub Deed is Json

// The plan for each day that a deed asks for.
pub spec fn days_asked(deed: Deed) -> [Plan] {
  match deed {
    :play_week(plan) => [plan; 7]
    :play_day(plan) => [plan]
    :examine | :fly => []
  }
}

pub spec fn plans_in(deeds: [Deed]) -> [Plan] { deeds.flat_map(deed => days_asked(deed)) }

pub proof fn checkups_ask_for_no_days(deeds: [Deed]) {
  claim plans_in(deeds.filter(it => it != :examine)) == plans_in(deeds)

  if deeds.size > 0 { checkups_ask_for_no_days(deeds[..deeds.size - 1]) }
}
