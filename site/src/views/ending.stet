// What takes the nursery's place once she has gone to Earth.
import browser

import ../draw/earth
import ../draw/pen { sharpness }
import ../draw/scenery
import ../keeper
import ../motion
import ../rules/plan { days_in_week }
import ./litter

fn age(days_lived: Int) -> Text {
  (weeks, days) = (days_lived / days_in_week, days_lived % days_in_week)
  if days == 0 { "{weeks}" } else { "{weeks} + {days.with_noun("day", "days")}" }
}

expect [70, 71, 73].map(age) == ["10", "10 + 1 day", "10 + 3 days"]

pub view Ending() {
  live weeks = keeper.weeks

  <section class="panel" aria-label="Earth">
    <canvas
      id="earth"
      width={scenery.width * sharpness}
      height={scenery.height * sharpness}
      role="img"
      aria-label="{keeper.name} stands in a meadow, beside her rocket"
      on.mount={await motion.play(element, earth.settled, (pen, seconds) => {
        earth.paint(pen, keeper.nursery.goat.kid, seconds)
      })}
    ></canvas>
    <div class="ending">
      <h2 tabindex="-1" autofocus>"{keeper.name} is standing on Earth"</h2>
      <p>
        "Everything here is heavy, and the floor is made of food. She thinks that she might stay."
      </p>
      <dl>
        <div><dt>"Weeks"</dt><dd>{age(keeper.nursery.days.size)}</dd></div>
        <div><dt>"Games played"</dt><dd>{@weeks.sum(week => week.games_played())}</dd></div>
        <div><dt>"Floats"</dt><dd>{@weeks.sum(week => week.times_floated())}</dd></div>
        <div><dt>"Days of rest"</dt><dd>{@weeks.sum(week => week.days_rested())}</dd></div>
      </dl>
      <button class="primary" on.click={litter.open()}>"Raise another kid"</button>
    </div>
  </section>
}
