// What the X-ray says about one strut.
import ../playback
import ../rules/advice { advise }
import ../rules/anatomy { StrutId, site_of, strut_count, strut_name }
import ../rules/strut { earth_mass, percent_of_earth }

pub var chosen: StrutId? = none

pub fn choose(id: StrutId?) { @chosen = id }

pub view Inspector() {
  <div class="inspector">
    <select
      aria-label="Strut"
      value={@chosen.map(id => "{id}") else ""}
      on.change={choose(value.to_int().map(id => StrutId.of(id)) else none)}
    >
      <option value="">"Click a strut, or choose one here"</option>
      for id in 0..strut_count { <option value="{id}">{strut_name(id)}</option> }
    </select>
    if @chosen is some(id) {
      mass = playback.goat.body.struts[id].mass
      <p class="reading">
        <strong>"{percent_of_earth(mass)}% of Earth strength"</strong>
        <span>"{mass.with_commas()} of {earth_mass.with_commas()} mg"</span>
      </p>
      <Advice id={id}/>
    }
  </div>
}

pub view Advice(id: StrutId) {
  live best = advise(playback.goat, id, playback.plan.bags)
  live add_rocks = "add rocks to her saddlebags, {site_of(id).leg.side.name} side first"

  <p class="advice">
    "The " <b>{@best.toy.label.lower_ascii()}</b> " presses it hardest. "
    match @best.outlook {
      :already_ready => "It's strong enough, but it will thin if it isn't used."
      :too_light => "Even that is too light to thicken it now, so {@add_rocks}."
      :part_way => "That can take it to about {@best.press * 100 / earth_mass}%. To go further, {@add_rocks}."
      :all_the_way => "If she's fresh when she plays, that can take it all the way."
    }
  </p>
}
