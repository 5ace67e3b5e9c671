// A button can come under a finger that's already on its way down. Such a tap is stray, and mustn't
// play a day or give up a goat, since neither can be taken back. A click is a tap here too.
//
// The page calls `note` whenever it shifts, and Play, Skip and Start over each ask `is_stray`.
import browser
import page { Rect }

import ./boxes

const grace = 1s

const watching_buttons = "#watch"
pub const start_over_button = "dialog.confirm .danger"

pub type Shift = kid_chosen | start_over_pressed | show_ended | show_began

// This is all that's distrusted, and when. Call it while the page is still drawn as it was.
pub fn note(shift: Shift) {
  match shift {
    // The list of kids closes, and the question or a Play button may be anywhere under it.
    :kid_chosen => distrust(none)

    // The question closes, and a Play button or a second question may be under it.
    :start_over_pressed => distrust_place_of(start_over_button)

    // Skip and Stop tonight go, and the page may move a Play button to where they stood.
    :show_ended => distrust_place_of(watching_buttons)

    // Skip is back, and works at once, unless a kid has only just been chosen.
    :show_began => @hazards.retain(hazard => hazard.box is none)
  }
}

// Where on the screen, and when, the pointer went down. Its click won't do, since that comes later,
// and a browser moves a finger's click onto the nearest button.
data Tap { x: F64, y: F64, time: MonotonicTime }

// A tap is stray if it's before this time, and on the box if there is one.
data Hazard { box: Rect?, until: MonotonicTime }

var hazards: List<Hazard> = []
var latest_tap: Tap? = none

// The tap that made the latest click, or none if a key made it.
var clicked_by: Tap? = none

// Whether the click that's being handled is stray.
pub fn is_stray() -> Bool {
  tap = @clicked_by else return false
  @hazards.any(hazard => {
    tap.time < hazard.until and (hazard.box is not some(box) or boxes.touches(box, tap.x, tap.y))
  })
}

fn distrust_place_of(selector: Str) {
  box = page.rect(selector) else return
  (x, y) = on_screen(box.x, box.y)
  distrust(Rect { ..box, x, y })
}

action distrust(box: Rect?) {
  overlap if running

  // A long story is slow to replay, and taps wait for that, so it mustn't use up the time.
  await next_draw()
  now = Clock.monotonic()
  @hazards.retain(hazard => now < hazard.until)
  @hazards.push(Hazard { box, until: now + grace })
}

// A page that's pinched larger can also move within its window.
fn on_screen(x: F64, y: F64) -> (F64, F64) {
  shown = window.visual_viewport else return (x, y)
  (x - shown.offset_left, y - shown.offset_top)
}

// These listeners hear every tap inside `root`, before any handler does.
pub fn watch(root: HTMLElement) {
  root.on_pointerdown(hear_tap, capture: true)
  root.on_click(hear_click, capture: true)
}

fn hear_tap(event: browser.PointerEvent) {
  (x, y) = on_screen(event.client_x, event.client_y)
  @latest_tap = Tap { x, y, time: Clock.monotonic() }
}

fn hear_click(event: browser.PointerEvent) {
  @clicked_by = if event.detail == 0 { none } else { @latest_tap.take() }
}
