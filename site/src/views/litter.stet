// Starting over, with any kid of the litter.
import browser
import widgets/dialog

import ../draw/figure
import ../draw/pen { pen_for }
import ../draw/pose { Pose }
import ../hand
import ../keeper
import ../playback
import ../rules/kid { Kid }
import ../rules/nursery { Story }
import ../rules/plan { Bags }
import ./inspector

var is_open = false

action adopt(kid: Kid) {
  skip if running

  @is_open = false
  var given_up: Story? = none
  while not keeper.start_over(kid, given_up) {
    given_up = keeper.story_so_far
    weeks = keeper.weeks.size
    detail = "{keeper.name}'s {weeks.with_noun("week", "weeks")} of play will be forgotten."
    if not await dialog.confirm(
      "Start over?",
      detail: detail,
      accept: "Start over",
      is_destructive: true,
    ) {
      return
    }
  }

  playback.skip()
  hand.let_go()
  inspector.choose(none)
}

pub fn open() { @is_open = true }

pub view Litter() {
  if @is_open {
    <dialog.Dialog aria-label="Choose a kid" on.close={@is_open = false}>
      <div class="litter">
        <h2>"Who will you raise?"</h2>
        for kid in Kid.all { <KidCard kid={kid}/> }
        <button on.click={@is_open = false}>"Cancel"</button>
      </div>
    </dialog.Dialog>
  }
}

view KidCard(kid: Kid) {
  <button class="plain kid" aria-label="Raise {kid.label}" on.click={adopt(kid)}>
    <canvas
      width="240"
      height="220"
      aria-hidden="true"
      on.mount={paint_portrait(element, kid)}
    ></canvas>
    <span>
      <strong>{kid.label}</strong>
      "Loves {kid.favorite.label.lower_ascii()}, dislikes {kid.least_favorite.label.lower_ascii()}, "
      "and spares her {kid.spared_side.name} legs."
    </span>
  </button>
}

fn paint_portrait(canvas: HTMLCanvasElement, kid: Kid) {
  pen = pen_for(canvas) else return
  figure.paint(pen, kid, Pose { x: 50.0, y: 62.0, stride: 0.15, ear_lift: 0.4 }, Bags {})
}
