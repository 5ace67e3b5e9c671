// What's saved in the browser: the keeper's story so far, and the plan for the days to come.
import storage

import ./rules/anatomy { Side }
import ./rules/deed { Deed }
import ./rules/kid { Kid }
import ./rules/plan { Pad, Plan, Ration, Rocks, Toy, Weekday, floor_of }
import ./rules/story { Story }

const first_plan = Plan {
  floor: floor_of([:climbing_ramp, :trampoline]),
  rest_days: [false, false, false, false, false, false, true],
}

live story = storage.slot("moon-goat-story", Story {})
live draft = storage.slot("moon-goat-plan", first_plan)

pub live story_so_far = @story.value
pub live nursery = @story_so_far.replay()
pub live weeks = @nursery.weeks()
pub live is_save_unreadable = @story.is_unreadable
pub live name = @nursery.goat.kid.label
pub live next_plan = @draft.value

fn replan(change: pure fn(edit Plan)) { @draft.change(change) }

pub fn place(toy: Toy, pad: Pad) { replan(it => it.floor.place(toy, pad)) }
pub fn put_away(pad: Pad) { replan(it => it.floor.clear(pad)) }
pub fn feed(ration: Ration) { replan(it => it.ration = ration) }
pub fn set_wrap(is_on: Bool) { replan(it => it.has_wrap = is_on) }

pub fn pack(side: Side, rocks: Rocks) {
  replan(it => if side == :left { it.bags.left = rocks } else { it.bags.right = rocks })
}

pub fn toggle_rest(day: Weekday) { replan(it => it.rest_days[day] = not it.rest_days[day]) }

fn record(deeds: List<Deed>, seen: Story? = none) -> ignorable Bool {
  @story.change(it => it.add(deeds, seen))
}

// This goes on from the newest save, whichever tab made it.
pub fn play_day() { record([:play_day(@next_plan)]) }

// Returns false, and plays none, if another tab has played a day, flown or started over since
// `seen`.
pub fn play_on(plan: Plan, days: Int, seen: Story) -> ignorable Bool {
  record(List.filled(days, Deed.play_day(plan)), seen: copy seen)
}

pub fn examine() {
  if @nursery.checkup is none { record([:examine]) }
}

pub fn fly() { record([:fly]) }

// Another tab may have saved since this one last looked, so the newest save is the one that's
// judged. If that's kept, this returns false, and the page then shows it.
pub fn start_over(kid: Kid, given_up: Story?) -> Bool {
  has_started = @story.change(it => it.start_over(kid, given_up))
  if has_started { @draft.set(first_plan) }
  has_started
}
