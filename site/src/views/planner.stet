// The plan, apart from its toys: the saddlebags, the feed, the warm wrap and the days of rest.
import ../keeper
import ../playback
import ../rules/anatomy { Side }
import ../rules/plan { Ration, Weekday, days_in_week, most_rocks }
import ../shown
import ../weekdays { day_names, short_name }

pub view Planner() {
  <fieldset class="panel planner" aria-label="The week's plan" disabled={playback.is_playing}>
    <div class="choices">
      <Saddlebag side={:left}/>
      <Saddlebag side={:right}/>
      <Feed/>
      <Wrap/>
    </div>
    <div class="days" role="group" aria-label="Days of rest">
      for day in 0..days_in_week { <DayButton day={day}/> }
    </div>
  </fieldset>
}

view Saddlebag(side: Side) {
  <div class="choice">
    <span
      tabindex="0"
      data-tip="Moon rocks make every step press harder, mostly on their own side. They also cost comfort."
    >
      "Rocks in {side.name} saddlebag"
    </span>
    <div class="segmented" role="group" aria-label="Rocks in {side.name} saddlebag">
      for rocks in 0..=most_rocks {
        <button
          aria-label="{rocks} in {side.name} bag"
          aria-pressed={shown.plan.bags.on(side) == rocks}
          on.click={keeper.pack(side, rocks)}
        >
          {rocks}
        </button>
      }
    </div>
  </div>
}

view Feed() {
  <div class="choice feed">
    <span
      tabindex="0"
      data-tip="Bone is built from what she eats. What she doesn't use goes to waste, and the store can run out."
    >
      "Feed: {shown.plan.ration.calcium} mg of calcium a day"
    </span>
    <div class="segmented" role="group" aria-label="Feed">
      for ration in Ration.all {
        <button aria-pressed={shown.plan.ration == ration} on.click={keeper.feed(ration)}>
          {ration.label}
        </button>
      }
    </div>
  </div>
}

// The tooltip goes on top, so that it doesn't cover the switch.
view Wrap() {
  <div class="choice wrap">
    <span
      tabindex="0"
      data-tip="Each bedtime it goes on her weakest strut. If play has loaded that strut, it grows at the full rate, and gets its calcium first."
      data-tip-side="top"
    >
      "Warm wrap"
    </span>
    <label>
      <input
        type="checkbox"
        role="switch"
        aria-label="Warm wrap"
        checked={shown.plan.has_wrap}
        on.change={keeper.set_wrap(checked)}
      />
      if shown.plan.has_wrap { "On" } else { "Off" }
    </label>
  </div>
}

// A day that she has lived shows what it was, and is locked until the week is over.
view DayButton(day: Weekday) {
  live lived = shown.locked_days.get(day)
  live is_rest = @lived?.is_rest() else shown.plan.rest_days[day]

  <button
    class="plain day"
    class.today={playback.beat?.weekday == day}
    aria-label="Rest on {day_names[day]}"
    aria-pressed={@is_rest}
    disabled={@lived is not none}
    on.click={keeper.toggle_rest(day)}
  >
    <strong>{short_name(day)}</strong>
    <small>
      if @is_rest { "Rest" } else { "Play" }
    </small>
  </button>
}
