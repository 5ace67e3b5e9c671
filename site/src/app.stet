// The page's frame. The rules are in rules/, the pictures in draw/ and the panels in views/.
import browser
import widgets/dialog
import widgets/tooltips

import ./gestures
import ./keeper
import ./playback
import ./preview
import ./taps
import ./views/calcium { CalciumPanel }
import ./views/diary { Diary }
import ./views/ending { Ending }
import ./views/handbook { Handbook }
import ./views/litter { Litter }
import ./views/opinions { Opinions }
import ./views/planner { Planner }
import ./views/shelf { Shelf }
import ./views/stage { Stage }
import ./views/stage_bar { StageBar }
import ./views/vet { Readiness }
import ./views/xray_panel { XrayPanel }

// A story is never given up unless the keeper has just agreed to it.
claim before keeper.start_over(_, given_up) { given_up is none or dialog.confirm returned true }

// No handler plays a day, or skips to later ones, until it has found that its click isn't stray.
claim before playback.play(_) { taps.is_stray returned false }
claim before playback.skip() { taps.is_stray returned false }

// There's no other way to the save, but to add deeds or change the plan.
claim never uses Storage.set except [keeper.start_over, keeper.record, keeper.replan]

view Page() {
  <div
    class="page dark"
    on.mount={taps.watch(element)}
    on.pointermove={preview.move_pointer(event.handle)}
    on.keydown.escape={gestures.leave_toys()}
  >
    <Masthead/>
    if keeper.is_save_unreadable {
      <p class="alert warning" role="alert">
        "The goat that's saved in this browser can't be read, so this is a new game. "
        "If you play on, it will take her place."
      </p>
    }
    <main class.playing={playback.is_playing}>
      <div class="keeper-side">
        if keeper.nursery.is_on_earth {
          <Ending/>
        } else {
          <section class="panel" aria-label="Nursery"><StageBar/><Stage/><Opinions/></section>
          <Shelf/>
          <Planner/>
        }
      </div>
      <div class="vet-side"><XrayPanel/><CalciumPanel/></div>
      <Diary/>
    </main>
    <Litter/>
    <tooltips.Tooltips/>
  </div>
}

view Masthead() {
  var shows_handbook = false

  <header class="masthead">
    <hgroup>
      <h1>"Raising a Moon Goat"</h1>
      <p>
        "{keeper.name}'s bones thicken only where they're used. Get her ready to stand on Earth."
      </p>
    </hgroup>
    <div class="row">
      <button class="ghost" on.click={@shows_handbook = true}>"How to play"</button>
      <button class="ghost" on.click={litter.open()}>"New kid"</button>
    </div>
    <Readiness/>
    if @shows_handbook { <Handbook on.close={@shows_handbook = false}/> }
  </header>
}
