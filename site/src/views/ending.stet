// What covers the tank when three years are up, or the last animal has died.
import ../game
import ../life/units { whole_days }
import ../words/voyage

pub view Ending() {
  live colony = game.tank.colony
  live record = "{@colony.animals.size.with_noun("life", "lives")} and {@colony.returns().with_noun("return", "returns")} to youth"

  <section class="ending" role="alert">
    if game.phase == :won {
      <h2>"Three years on, and still young"</h2>
      <p>
        "The line came through with {@colony.living()} living, after {@record}. The seas only get harder from here."
      </p>
    } else {
      <h2>"The line has ended"</h2>
      <p>"It lasted {whole_days(@colony.age)} days, with {@record}."</p>
    }
    <p>{voyage.record(@colony)}</p>
    if voyage.verdict(@colony) is some(verdict) { <p class="award">{verdict}</p> }
    if game.has_set_best and @colony.founder() is some(founder) {
      <p class="award">"That's a new best for {founder.home}."</p>
    }
    <div class="row">
      if game.phase == :won {
        <button class="primary" on.click={game.keep_going()}>"Keep going"</button>
        <button on.click={game.start_over()}>"Start over"</button>
      } else {
        <button class="primary" on.click={game.start_over()}>"Begin again"</button>
      }
    </div>
  </section>
}
