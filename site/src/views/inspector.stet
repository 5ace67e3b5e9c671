// What the X-ray says about one strut.
import ../gestures
import ../keeper
import ../playback
import ../preview
import ../rules/advice { advise, bag_to_fill }
import ../rules/anatomy { StrutId, strut_count, strut_name }
import ../rules/games { toy_for }
import ../rules/strut { earth_mass, percent_of_earth }
import ../shown

pub var chosen: StrutId? = none

pub fn choose(id: StrutId?) { @chosen = id }

// The keeper can look back at the X-ray of an earlier week. Week 0 is her birth.
var weeks_back = 0

pub live week_viewed = max(keeper.weeks.size - @weeks_back, 0)

fn slide_to(week: Int) {
  @weeks_back = max(keeper.weeks.size - week, 0)
  gestures.stop_dragging()
  gestures.leave_toys()
  preview.end_all()

  // A finger's drag leaves the focus behind, and a row that kept it wouldn't hear its next tap.
  Window.focus("time-lapse")
}

pub fn view_latest() { @weeks_back = 0 }

task follow_the_story {
  restart on keeper.nursery.days.size

  view_latest()
}

pub view Inspector(masses: [Int]) {
  <div class="inspector">
    <TimeLapse/>
    <select
      aria-label="Strut"
      value={@chosen.map(id => "{id}") else ""}
      on.change={choose(value.to_int().map(id => StrutId.of(id)) else none)}
    >
      <option value="">"Click a strut, or choose one here"</option>
      for id in 0..strut_count { <option value="{id}">{strut_name(id)}</option> }
    </select>
    if @chosen is some(id) {
      mass = masses[id]
      <p class="reading">
        <strong>"{percent_of_earth(mass)}% of Earth strength"</strong>
        <span>"{mass.with_commas()} of {earth_mass.with_commas()} mg"</span>
      </p>
      if @weeks_back == 0 and not keeper.nursery.is_on_earth { <StrutAdvice id={id}/> }
    }
  </div>
}

view TimeLapse() {
  live weeks = keeper.weeks.size

  if @weeks > 0 {
    <div class="time-lapse">
      "Birth"
      <input
        id="time-lapse"
        type="range"
        aria-label="Week of the X-ray"
        min="0"
        max={@weeks}
        disabled={playback.is_playing}
        value={@week_viewed}
        on.input={slide_to(value)}
      />
      "Now"
    </div>
  }
}

pub view StrutAdvice(id: StrutId) {
  live best = advise(shown.goat, id, shown.plan.bags)
  live side = bag_to_fill(id, shown.plan.bags)
  live add_rocks = "add rocks to her saddlebags, {@side.name} side first"
  live percent = @best.press * 100 / earth_mass
  live press_today = "With today's bones, that presses it to {@percent}% of Earth strength"

  <p class="advice">
    if toy_for(@best.game) is some(toy) {
      "The " <b>{toy.label.lower_ascii()}</b> " presses it hardest. "
    } else {
      <b>"Diving"</b> " presses it hardest, with the trampoline just right of the climbing ramp. "
    }
    match @best.outlook {
      :already_ready => "It's strong enough, but it will thin if it isn't used."
      :too_light => "Even that is too light to thicken it now, so {@add_rocks}."
      :part_way => "{@press_today}. For a harder press, {@add_rocks}."
      :shielded => "Keep at it. It will take more of her weight as it thickens."
      :hard_enough_today => "{@press_today} if she's fresh. Check again as she grows."
    }
  </p>
}
