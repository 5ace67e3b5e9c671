// What takes the nursery's place once she has gone to Earth.
import browser

import ../draw/earth
import ../draw/pen { sharpness }
import ../draw/scenery
import ../keeper
import ../motion
import ./litter

pub view Ending() {
  live weeks = keeper.weeks

  <section class="panel" aria-label="Earth">
    <canvas
      id="earth"
      width={scenery.width * sharpness}
      height={scenery.height * sharpness}
      role="img"
      aria-label="{keeper.name} stands in a meadow, beside her rocket"
      on.mount={await motion.play(element, earth.settled, (pen, seconds) => {
        earth.paint(pen, keeper.nursery.goat.kid, seconds)
      })}
    ></canvas>
    <div class="ending">
      <h2 tabindex="-1" autofocus>"{keeper.name} is standing on Earth"</h2>
      <p>
        "Everything here is heavy, and the floor is made of food. She thinks that she might stay."
      </p>
      <dl>
        <div><dt>"Weeks"</dt><dd>{@weeks.size}</dd></div>
        <div><dt>"Games played"</dt><dd>{@weeks.sum(week => week.games_played())}</dd></div>
        <div><dt>"Floats"</dt><dd>{@weeks.sum(week => week.times_floated())}</dd></div>
        <div><dt>"Days of rest"</dt><dd>{@weeks.sum(week => week.days_rested())}</dd></div>
      </dl>
      <button class="primary" on.click={litter.open()}>"Raise another kid"</button>
    </div>
  </section>
}
