// Starting over, with any kid of the litter.
import browser
import widgets/dialog

import ../draw/figure
import ../draw/pen { pen_for }
import ../draw/pose { Pose }
import ../gestures
import ../keeper
import ../playback
import ../rules/kid { Kid }
import ../rules/plan { Bags, days_in_week }
import ../rules/story { Story }
import ../taps
import ./inspector

var is_open = false

action adopt(kid: Kid) {
  skip if running

  @is_open = false
  taps.note(:kid_chosen)

  // No day begins while the keeper is being asked what may be lost.
  playback.set_paused(true)
  on_exit(() => playback.set_paused(false))
  var given_up: Story? = none
  while not keeper.start_over(kid, given_up) {
    given_up = keeper.story_so_far
    detail = "{keeper.name}'s {time_of(keeper.nursery.days.size)} of play will be forgotten."
    if not await dialog.confirm(
      "Start over?",
      detail: detail,
      accept: "Start over",
      is_destructive: true,
    ) {
      return
    }
  }

  playback.end()
  gestures.leave_toys()
  inspector.choose(none)
}

fn time_of(days_lived: Int) -> Text {
  weeks = (days_lived / days_in_week).with_noun("week", "weeks")
  days = (days_lived % days_in_week).with_noun("day", "days")
  if days_lived < days_in_week { return days }
  if days_lived % days_in_week == 0 { weeks } else { "{weeks} and {days}" }
}

expect [1, 3, 7, 9, 14, 15].map(time_of)
  == ["1 day", "3 days", "1 week", "1 week and 2 days", "2 weeks", "2 weeks and 1 day"]

pub fn open() { @is_open = true }

pub view Litter() {
  if @is_open {
    <dialog.Dialog aria-label="Choose a kid" on.close={@is_open = false}>
      <div class="litter">
        <h2>"Who will you raise?"</h2>
        for kid in Kid.all { <KidCard kid={kid}/> }
        <button on.click={@is_open = false}>"Cancel"</button>
      </div>
    </dialog.Dialog>
  }
  <div class="question" on.mount={element.on_click(hear_answer, capture: true)}>
    <dialog.ConfirmDialog/>
  </div>
}

// The question's buttons are dialog.confirm's own, so Start over gets its handler this way.
fn hear_answer(event: browser.PointerEvent) {
  if event.target_element?.matches(taps.start_over_button) != true { return }
  if taps.is_stray() { return event.stop_immediate_propagation() }
  taps.note(:start_over_pressed)
}

view KidCard(kid: Kid) {
  <button class="plain kid" aria-label="Raise {kid.label}" on.click={adopt(kid)}>
    <canvas
      width="240"
      height="220"
      aria-hidden="true"
      on.mount={paint_portrait(element, kid)}
    ></canvas>
    <span>
      <strong>{kid.label}</strong>
      "Loves {kid.favorite.label.lower_ascii()}, dislikes {kid.least_favorite.label.lower_ascii()}, "
      "and spares her {kid.spared_side.name} legs."
    </span>
  </button>
}

fn paint_portrait(canvas: HTMLCanvasElement, kid: Kid) {
  pen = pen_for(canvas) else return
  figure.paint(pen, kid, Pose { x: 50.0, y: 62.0, stride: 0.15, ear_lift: 0.4 }, Bags {})
}
