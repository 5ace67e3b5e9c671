// The shelf of toys to choose from.
import browser

import ../draw/pen { pen_for }
import ../draw/point { at }
import ../draw/toys
import ../gestures
import ../hand
import ../playback
import ../preview
import ../rules/games { game_on }
import ../rules/plan { Toy }
import ../shown

table builds(toy: Toy) -> Str {
  :climbing_ramp => "Hind legs push"
  :trampoline    => "All legs land"
  :skid_ramp     => "Forelegs brake"
  :boulder       => "Forelegs push"
  :tug_rope      => "Hind legs brake"
  :seesaw        => "A little of all"
}

pub view Shelf() {
  <section
    class="shelf"
    aria-label="Toys"
    on.touchmove={if gestures.drag.is_lifted { event.prevent_default() }}
  >
    for toy in Toy.all { <ToyCard toy={toy}/> }
  </section>
  if gestures.drag.is_lifted and hand.held is some(toy) {
    <div
      class="carried"
      style.left="{gestures.drag.pointer.x}px"
      style.top="{gestures.drag.pointer.y}px"
    >
      <ToyPicture key={toy} toy={toy}/>
    </div>
  }
}

view ToyCard(toy: Toy) {
  live novelty = shown.goat.mood.novelty(game_on(toy))

  <button
    class="plain toy"
    class.out={shown.plan.floor.pad_of(toy) is not none}
    aria-label={toy.label}
    aria-description="{builds(toy)}. Novelty {@novelty}."
    aria-pressed={hand.held == toy}
    disabled={playback.is_playing}
    on.pointerdown={if not playback.is_playing { gestures.press_toy(toy, event.handle) }}
    on.pointerenter={preview.look_at(:pointed_toy(toy))}
    on.pointerleave={preview.look_away(:pointed_toy(toy))}
    on.click={gestures.click_toy(toy)}
  >
    <ToyPicture toy={toy}/>
    <strong>{toy.label}</strong>
    <small>{builds(toy)}</small>
    <small class="novelty" class.stale={@novelty < 50}>"Novelty {@novelty}"</small>
  </button>
}

view ToyPicture(toy: Toy) {
  <canvas width="240" height="110" aria-hidden="true" on.mount={paint_toy(element, toy)}></canvas>
}

fn paint_toy(canvas: HTMLCanvasElement, toy: Toy) {
  pen = pen_for(canvas) else return
  pen.placed(at(60.0, 50.0), scale: 0.52, draw: () => toys.paint(pen, toy))
}
