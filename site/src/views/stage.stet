// The picture of the nursery, with a button over each pad.
import browser
import icons { Icon }

import ../animation
import ../draw/pen { pen_for, sharpness }
import ../draw/scene { Scene }
import ../draw/scenery
import ../gestures
import ../hand
import ../keeper
import ../playback
import ../rules/plan { Bags, Pad, pad_count }
import ../shown

fn current_scene() -> Scene {
  pastime = playback.beat?.pastime else :float
  is_asleep = pastime == :nap and animation.has_arrived
  Scene {
    kid: shown.goat.kid,
    floor: shown.plan.floor,
    bags: if pastime == :nap { Bags {} } else { shown.plan.bags },
    move: animation.move,
    pad_in_use: if pastime is :play(offer) { offer.pad } else { none },
    is_asleep,
    darkness: animation.darkness,
    seconds: animation.clock,
  }
}

fn animate(canvas: HTMLCanvasElement) {
  pen = pen_for(canvas) else return
  loop {
    scene.paint(pen, current_scene())
    _ = await Window.next_frame()
  }
}

pub view Stage() {
  <div class="stage">
    <canvas
      id="nursery"
      width={scenery.width * sharpness}
      height={scenery.height * sharpness}
      role="img"
      aria-label="The nursery"
      on.mount={await animate(element)}
    ></canvas>
    if not playback.is_playing {
      <div class="pads" on.touchmove={if gestures.drag.is_lifted { event.prevent_default() }}>
        for pad in 0..pad_count { <PadButton pad={pad}/> }
      </div>
    }
  </div>
}

table pad_name(pad: Pad) -> Str {
  0    => "Left pad"
  1    => "Middle pad"
  else => "Right pad"
}

view PadButton(pad: Pad) {
  live toy = keeper.next_plan.floor.toys[pad]

  <div class="pad" id="pad-{pad}" class.inviting={hand.held is not none}>
    <button
      class="plain spot"
      aria-label="{pad_name(pad)}: {@toy?.label else "empty"}"
      disabled={@toy is none and hand.held is none}
      on.mount={gestures.watch_pad(element)}
      on.pointerdown={gestures.press_pad(pad, event.handle)}
      on.click={gestures.click_pad(pad)}
    >
      if hand.held is not none {
        <span>"Put it here"</span>
      } else if @toy is none {
        <span class="hint">"Empty pad"</span>
      }
    </button>
    if @toy is some(it) and hand.held is none {
      <button class="plain remove" aria-label="Put away {it.label}" on.click={keeper.put_away(pad)}>
        <Icon name={icons.x}/>
      </button>
    }
  </div>
}
