// A button can come under a finger that's already on its way down. Such a tap is stray, and mustn't
// play a day or give up a goat, since neither can be taken back. A click is a tap here too.
import browser
import page { Rect }

const grace = 1s

// Where on the screen, and when, the pointer went down. Its click won't do, since that comes later,
// and a browser moves a finger's click onto the nearest button.
data Press { x: F64, y: F64, time: MonotonicTime }

// A press is stray if it's before this time, and inside the box if there is one.
data Hazard { box: Rect?, until: MonotonicTime }

var hazards: List<Hazard> = []
var latest_press: Press? = none

// The press that made the latest click, or none if a key made it.
var clicked_by: Press? = none

pub fn distrust_all() { distrust(none) }

// Call this while the element is still drawn.
pub fn distrust_place_of(selector: Str) {
  box = page.rect(selector) else return
  (x, y) = on_screen(box.x, box.y)
  distrust(Rect { ..box, x, y })
}

// A page that's pinched larger can also move within its window.
fn on_screen(x: F64, y: F64) -> (F64, F64) {
  shown = window.visual_viewport else return (x, y)
  (x - shown.offset_left, y - shown.offset_top)
}

pub fn trust_places() { @hazards.retain(hazard => hazard.box is none) }

action distrust(box: Rect?) {
  overlap if running

  // A long story is slow to replay, and taps wait for that, so it mustn't use up the time.
  await next_draw()
  now = Clock.monotonic()
  @hazards.retain(hazard => now < hazard.until)
  @hazards.push(Hazard { box, until: now + grace })
}

// Whether the click that's being handled is stray.
pub fn is_stray() -> Bool {
  press = @clicked_by else return false
  @hazards.any(hazard => press.time < hazard.until and is_inside(press, hazard.box))
}

fn is_inside(press: Press, place: Rect?) -> Bool {
  box = place else return true
  0.0 <= press.x - box.x <= box.width and 0.0 <= press.y - box.y <= box.height
}

// These listeners hear every press inside `root`, before any handler does.
pub fn watch(root: HTMLElement) {
  root.on_pointerdown(hear_press, capture: true)
  root.on_click(hear_click, capture: true)
}

fn hear_press(event: browser.PointerEvent) {
  (x, y) = on_screen(event.client_x, event.client_y)
  @latest_press = Press { x, y, time: Clock.monotonic() }
}

// The question's buttons are dialog.confirm's, so a stray click is stopped on its way there.
const agree_button = "dialog.confirm .danger"

fn hear_click(event: browser.PointerEvent) {
  @clicked_by = if event.detail == 0 { none } else { @latest_press.take() }
  if event.target_element?.matches(agree_button) != true { return }
  if is_stray() { event.stop_immediate_propagation() } else { distrust_place_of(agree_button) }
}
