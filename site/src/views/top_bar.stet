// The title, the calendar, the score and the controls for time.
import icons { Icon }
import ../game
import ../life/units { whole_days }
import ../tank/score { goal_ticks }
import ../words/voyage

pub view TopBar() {
  <header>
    <h1>"The Jellyfish Grows " <em>"Young"</em></h1>
    if game.phase != :choosing { <div class="figures"><Tally/><Score/></div> }
    <div class="buttons">
      if game.phase == :keeping {
        <button class="ghost pause" on.click={game.toggle_pause()}>
          if game.is_paused {
            <Icon name={icons.play}/>"Resume"
          } else {
            <Icon name={icons.pause}/>"Pause"
          }
        </button>
        <button class="ghost" aria-pressed={game.is_hurrying} on.click={game.toggle_hurry()}>
          <Icon name={icons.fast_forward}/>"Hurry"
        </button>
        <button class="ghost" on.click={game.start_over()}>
          <Icon name={icons.rotate_ccw}/>"Start over"
        </button>
      }
      <button class="ghost" on.click={game.open_guide()}>
        <Icon name={icons.book_open}/>"Guide"
      </button>
    </div>
  </header>
}

view Tally() {
  live day = whole_days(game.tank.tick())
  live goal = whole_days(goal_ticks)

  <dl class="tally">
    <div>
      <dt>"Day"</dt>
      <dd>
        if @day <= @goal { "{@day} of {@goal}" } else { "{@day}" }
      </dd>
    </div>
    <div><dt>"Living"</dt><dd>{game.tank.colony.living()}</dd></div>
    <div><dt>"Returns to youth"</dt><dd>{game.tank.colony.returns()}</dd></div>
  </dl>
}

view Score() {
  <dl class="score">
    <dt>"Points"</dt>
    <dd>{game.tank.colony.points()}</dd>
    <dd class="next">{voyage.medal_progress(game.tank.colony)}</dd>
  </dl>
}
