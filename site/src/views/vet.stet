// The Earth checkup, which is the only way to the rocket.
import browser
import icons { Icon }
import widgets/dialog

import ../draw/pen { sharpness }
import ../draw/weigh_in
import ../gestures
import ../keeper
import ../motion
import ../playback
import ../rules/anatomy { strut_count, strut_name }
import ../rules/checkup { Checkup, ready_count }
import ../rules/strut { percent_of_earth }
import ../shown
import ./inspector { StrutAdvice }

var is_open = false

// Another tab can end the checkup that's being read here.
task close_with_the_checkup {
  run while keeper.nursery.checkup is none

  @is_open = false
}

fn begin() {
  gestures.leave_toys()
  keeper.examine()
  inspector.view_latest()
  inspector.choose(keeper.nursery.checkup?.weakest)
  @is_open = true
}

fn fly() {
  keeper.fly()
  inspector.choose(none)
  @is_open = false
}

pub view Readiness() {
  live ready = ready_count(shown.goat.body)

  <div class="readiness">
    <span>"{@ready} of {strut_count} struts ready"</span>
    <div class="bars" aria-hidden="true">
      for rank, mass in shown.goat.body.masses().sorted().reversed() key rank {
        percent = min(percent_of_earth(mass), 100)
        <i class.ready={percent == 100} style.height="{percent}%"></i>
      }
    </div>
  </div>
  if not keeper.nursery.is_on_earth {
    <button
      class="checkup"
      class.due={@ready == strut_count}
      disabled={playback.is_playing}
      on.click={begin()}
    >
      <Icon name={icons.stethoscope}/>
      "Earth checkup"
    </button>
    if @is_open and keeper.nursery.checkup is some(checkup) { <VetReport checkup={checkup}/> }
  }
}

view VetReport(checkup: Checkup) {
  <dialog.Dialog aria-label="The vet's report" on.close={@is_open = false}>
    <div class="report" class.passed={checkup.is_passed()}>
      <canvas
        width={weigh_in.width * sharpness}
        height={weigh_in.height * sharpness}
        aria-hidden="true"
        on.mount={await motion.play(element, 1.0, (pen, seconds) => {
          weigh_in.paint(pen, keeper.nursery.goat.kid, checkup.mass, seconds)
        })}
      ></canvas>
      <h2>
        if checkup.is_passed() {
          "{keeper.name} is cleared for Earth"
        } else {
          "Not yet, {keeper.name}"
        }
      </h2>
      <p class="weakest">
        <small>"Her weakest strut"</small>
        <strong>{strut_name(checkup.weakest)}</strong>
        <span>"{percent_of_earth(checkup.mass)}% of Earth strength"</span>
      </p>
      if checkup.is_passed() {
        <p>
          "Even that one can hold her up. She'll weigh six times as much there, and she's ready for it."
        </p>
      } else {
        <StrutAdvice id={checkup.weakest}/>
        <p>"She may go once every strut is at 100%. This one is now outlined on the X-ray."</p>
      }
      <footer>
        <button autofocus on.click={@is_open = false}>"Back to the nursery"</button>
        <button class="primary" disabled={not checkup.is_passed()} on.click={fly()}>
          <Icon name={icons.rocket}/>
          "Fly to Earth"
        </button>
      </footer>
    </div>
  </dialog.Dialog>
}
