// What's happening in the nursery, in words, and the button that plays a week.
import icons { Icon }

import ../hand
import ../keeper
import ../rules/tips { tip_for }

pub view StageBar() {
  <div class="stage-bar">
    <div class="caption" role="status"><Report/></div>
    <div class="controls">
      <button class="primary" on.click={play()}>
        <Icon name={icons.play}/>
        "Play week {keeper.nursery.weeks.size + 1}"
      </button>
    </div>
  </div>
}

fn play() {
  hand.let_go()
  keeper.play_week()
}

view Report() {
  if keeper.nursery.weeks.last() is some(week) {
    games = week.games_played().with_noun("game", "games")
    floats = week.times_floated().with_noun("float", "floats")
    <strong>"Week {keeper.nursery.weeks.size}: {games}, {floats}"</strong>
    <span>{tip_for(week).words}</span>
  } else {
    <strong>"{keeper.name} would rather float"</strong>
    <span>
      "But floating builds no bone. Drag a toy from the shelf onto a pad, and then play her first week."
    </span>
  }
}
