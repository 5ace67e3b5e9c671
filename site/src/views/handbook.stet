// The rules, in a keeper's words.
import widgets/dialog

import ../keeper
import ../rules/anatomy { strut_count }
import ../rules/mood { floating_appeal }
import ../rules/strut { earth_mass }

pub view Handbook(on.close) {
  live kid = keeper.nursery.goat.kid

  <dialog.Dialog class="handbook" aria-label="The keeper's handbook" on.close={on.close()}>
    <h2 tabindex="-1" autofocus>"The keeper's handbook"</h2>
    <p>
      "{@kid.label}'s legs have {strut_count} struts. Each needs {earth_mass.with_commas()} mg of "
      "calcium before she can stand on Earth. You plan her week, and she decides what to do with "
      "it."
    </p>
    <dl>
      <dt>"Bone follows load"</dt>
      <dd>
        "A strut thickens at night only if a game in the last three days pressed it harder than "
        "it's built for. With less than half of that, it thins. Each toy presses along different "
        "lines, and the stronger she gets, the more rocks she needs to carry."
      </dd>
      <dt>"She chooses"</dt>
      <dd>
        "Twice a day she picks the game with the most novelty plus comfort, or floats if none is "
        "over {floating_appeal}. Novelty wears off with play, and comes back fastest on the "
        "shelf. Rocks and tiredness cost comfort, and the lamp over the middle pad adds some."
      </dd>
      <dt>"Rest builds"</dt>
      <dd>
        "A day of rest restores her energy, and that night a loaded strut can grow three times as "
        "fast. Two rests a week is a good start."
      </dd>
      <dt>"The warm wrap"</dt>
      <dd>
        "While it's on, it goes on her weakest strut each bedtime. That strut gets its calcium "
        "first, and grows at the full rate: 18 mg, or 54 after a day of rest. It still needs a game "
        "to load it, and never grows past that game's press. The wrap costs no comfort or energy."
      </dd>
      <dt>"Step in between days"</dt>
      <dd>
        "Play a whole week, or just the next day. Stop tonight ends the show after the present "
        "night, and Skip jumps to the end of the days that you asked for. Between days you can "
        "change the toys, saddlebags, feed, wrap and the rest days still to come, or take her for "
        "her checkup. Each day is saved as it begins, and can't be changed after that."
      </dd>
      <dt>"About {@kid.label}"</dt>
      <dd>
        "She loves {@kid.favorite.label.lower_ascii()}, dislikes "
        "{@kid.least_favorite.label.lower_ascii()}, and spares her {@kid.spared_side.name} legs. "
        "Put the trampoline just right of the climbing ramp, and she can dive."
      </dd>
    </dl>
    <button on.click={on.close()}>"Got it"</button>
  </dialog.Dialog>
}
