// Under her bed is her energy, and under each pad is what she thinks of its games.
import page

import ../playback
import ../preview { Look }
import ../rules/goat { Pastime }
import ../rules/mood { Opinion, floating_appeal }
import ../rules/plan { pad_count }
import ../shown

live goat = shown.goat
live opinions = @goat.opinions(shown.plan)

pub view Opinions() {
  <div class="opinions">
    <div
      class="energy"
      tabindex="0"
      data-tip="A tired kid is uncomfortable, and plays too softly to build much bone."
    >
      <p><strong>"Energy"</strong><span>{@goat.mood.energy}</span></p>
      <div class="bar"><i style.width="{@goat.mood.energy}%"></i></div>
      <p class="key">
        <span>
          <span class="novelty">"Novelty"</span>" + "<span class="comfort">"comfort"</span>
        </span>
      </p>
    </div>
    for pad in 0..pad_count {
      <div class="games">
        for opinion in @opinions.filter(it => it.offer.pad == pad) key opinion.offer.game {
          <Appeal opinion={opinion}/>
        }
      </div>
    }
  </div>
}

// Novelty and comfort each fill up to half of the bar.
view Appeal(opinion: Opinion) {
  var was_tapped = false
  live pointed = Look.pointed_row(opinion.offer)
  live reached = Look.reached_row(opinion.offer)

  // A row that's taken away doesn't hear the pointer or the focus leave it.
  task end_preview_with_the_row {
    on_exit(() => for look in [@pointed, @reached] { preview.look_away(look) })
    await until false
  }

  // A mouse's click gives the row the focus too, but a mouse leaves by moving away. Bouncing's
  // tooltip goes on top, so that it doesn't cover Diving.
  <div
    class="appeal"
    class.picked={playback.beat?.pastime == Pastime.play(opinion.offer)}
    class.spurned={opinion.appeal() <= floating_appeal}
    tabindex="0"
    data-tip="She picks the game with the most novelty plus comfort. At {floating_appeal} or less, she'd rather float."
    data-tip-side={if opinion.offer.game == :bounce { "top" } else { "bottom" }}
    on.pointerenter={preview.look_at(@pointed)}
    on.pointerleave={preview.look_away(@pointed)}
    on.pointerdown={@was_tapped = event.touch or event.pen}
    on.focus={if @was_tapped or page.exists(".appeal:focus-visible") { preview.look_at(@reached) }}
    on.blur={preview.look_away(@reached)}
  >
    <p>
      <strong>{opinion.offer.game.label}</strong>
      <span>
        <b class="novelty">{opinion.novelty}</b>
        " + "
        <b class="comfort">{opinion.comfort}</b>
      </span>
    </p>
    <div class="bar">
      <i class="novelty" style.width="{F64(opinion.novelty) / 2.0}%"></i>
      <i class="comfort" style.width="{F64(opinion.comfort) / 2.0}%"></i>
      <i class="threshold" style.left="{floating_appeal / 2}%"></i>
    </div>
  </div>
}
