// The X-ray, and what it says about the strut that's chosen.
import browser

import ../draw/lattice
import ../draw/pen { pen_for, sharpness }
import ../draw/point { at }
import ../draw/xray
import ../film
import ../keeper
import ../playback
import ../rules/anatomy { StrutId, strut_count, strut_name }
import ../rules/strut { percent_of_earth }

var chosen: StrutId? = none

live goat = playback.goat

live shown = playback.beat?.film
  else film.of_change(keeper.nursery.weeks.last()?.first_goat() else @goat, @goat)

// During a game, the marks pulse with her steps.
live glow = if playback.beat?.pastime is some(:play(_)) { playback.move.strain } else { 1.0 }

pub fn choose(id: StrutId?) { @chosen = id }

fn choose_at(event: PointerEvent) {
  choose(lattice.strut_near(at(event.x, event.y) * (lattice.width / event.width)))
}

fn keep_painted(canvas: HTMLCanvasElement) {
  pen = pen_for(canvas) else return
  loop {
    seen = (@shown, @glow, @chosen)
    xray.paint(pen, @shown, @glow, @chosen)
    await until (@shown, @glow, @chosen) != seen
  }
}

pub view XrayPanel() {
  <section class="panel xray" aria-label="X-ray">
    // For the keyboard, the list below does what a click here does.
    <div role="presentation" on.click={choose_at(event)}>
      <canvas
        id="xray"
        width={lattice.width * sharpness}
        height={lattice.height * sharpness}
        role="img"
        aria-label="An X-ray of her four legs"
        on.mount={await keep_painted(element)}
      ></canvas>
    </div>
    <ul class="legend">
      <li class="loaded">"Thickening"</li>
      <li class="thinning">"Thinning"</li>
      <li class="ready">"Ready for Earth"</li>
    </ul>
    <Inspector/>
  </section>
}

view Inspector() {
  <div class="inspector">
    <select
      aria-label="Strut"
      value={@chosen.map(id => "{id}") else ""}
      on.change={choose(value.to_int().map(id => StrutId.of(id)) else none)}
    >
      <option value="">"Click a strut, or choose one here"</option>
      for id in 0..strut_count { <option value="{id}">{strut_name(id)}</option> }
    </select>
    if @chosen is some(id) {
      mass = @goat.body.struts[id].mass
      <p class="reading">
        <strong>"{percent_of_earth(mass)}% of Earth strength"</strong>
        <span class="muted">"{mass.with_commas()} mg"</span>
      </p>
    }
  </div>
}
