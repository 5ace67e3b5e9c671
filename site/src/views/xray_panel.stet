// The X-ray. It shows the week as it's played, or what a game would do, or how she changed in a
// week.
import browser

import ../animation
import ../draw/lattice
import ../draw/pen { pen_for, sharpness }
import ../draw/point { at }
import ../draw/xray
import ../film { Film }
import ../hand
import ../keeper
import ../playback
import ../preview
import ../rules/advice { forecast }
import ../rules/games { Game, game_on, toy_for }
import ../rules/goat { Goat }
import ../shown
import ./inspector { Inspector }

data Exposure { film: Film, caption: Text }

// A toy in the hand comes before one that's only looked at.
live previewed: Game? = hand.held.map(game_on) else preview.game

live exposure = if playback.beat is some(beat) {
  Exposure { film: beat.film, caption: "Live X-ray" }
} else if @previewed is some(game) {
  if_played(game)
} else {
  after_week(inspector.week_viewed)
}

fn if_played(game: Game) -> Exposure {
  loads = film.of_presses(shown.goat, forecast(shown.goat, game, shown.plan.bags))
  struts = loads.count(:thickening).with_noun("strut", "struts")
  subject = if toy_for(game) is some(toy) { "the {toy.label}" } else { "{game.label}" }
  Exposure { film: loads, caption: "When she's fresh, {subject.lower_ascii()} loads {struts}" }
}

fn after_week(number: Int) -> Exposure {
  week = keeper.weeks.get(number - 1) else {
    newborn = Goat(keeper.nursery.goat.kid)
    hint = if keeper.weeks.is_empty() { ". Point at a toy to see what it loads." } else { "" }

    return Exposure { film: film.of_change(newborn, newborn), caption: "X-ray at birth{hint}" }
  }

  changes = film.of_change(week.first_goat(), week.last_goat())
  counts = "{changes.count(:thickening)} thicker, {changes.count(:thinning)} thinner"
  when = if week.is_finished() {
    "after week {number}"
  } else if keeper.nursery.is_on_earth {
    "at her trip"
  } else {
    "so far in week {number}"
  }

  Exposure { film: changes, caption: "X-ray {when}: {counts}" }
}

fn choose_at(event: PointerEvent) {
  inspector.choose(lattice.strut_near(at(event.x, event.y) * (lattice.width / event.width)))
}

fn keep_painted(canvas: HTMLCanvasElement) {
  pen = pen_for(canvas) else return
  loop {
    painted = (@exposure, animation.glow, inspector.chosen)
    xray.paint(pen, @exposure.film, animation.glow, inspector.chosen)
    await until (@exposure, animation.glow, inspector.chosen) != painted
  }
}

pub view XrayPanel() {
  <section class="panel xray" aria-label="X-ray">
    <p class="exposure">{@exposure.caption}</p>

    // For the keyboard, the inspector's list does what a click here does.
    <div role="presentation" on.click={choose_at(event)}>
      <canvas
        id="xray"
        width={lattice.width * sharpness}
        height={lattice.height * sharpness}
        role="img"
        aria-label="An X-ray of her four legs"
        on.mount={await keep_painted(element)}
      ></canvas>
    </div>
    <ul class="legend">
      <li class="loaded">"Thickening"</li>
      <li class="thinning">"Thinning"</li>
      <li class="ready">"Ready for Earth"</li>
    </ul>
    <Inspector masses={@exposure.film.masses}/>
  </section>
}
