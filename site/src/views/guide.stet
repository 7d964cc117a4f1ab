// How to play.
import widgets/dialog
import widgets/shortcuts
import ../commands
import ../game
import ../life/stage { Stage }

table explanation(stage: Stage) -> Str {
  :larva     => "Only the founder starts here. It settles on the floor."
  :polyp     => "Burns almost nothing. With 40% in reserve and a mild sea, it buds two exact copies and then swims off itself. You can tell it to go sooner."
  :ephyra    => "A baby swimmer, which grows up in two days."
  :medusa    => "Fattens on plankton, but starves in a hard season. It reverses once its stress is 70%, if it still has 40% in reserve by then. A hard season can wear even a full one down before it panics, so watch the hints."
  :shrinking => "Draws in its tentacles and sinks. The whole reversal costs 30%."
  :blob      => "Lies on the floor for a day, and becomes a polyp again."
}

pub view Guide() {
  <dialog.Dialog aria-label="The keeper's guide" class="guide" on.close={game.close_guide()}>
    <header>
      <h2>"The keeper's guide"</h2>
      <button class="primary" on.click={game.close_guide()}>"Back to the tank"</button>
    </header>
    <p>
      "Swim in the mild seasons, and be young in the hard ones. Keep the line alive for 144 days to win. The tank has room for 16."
    </p>
    <dl class="terms">
      for stage in Stage.all {
        <dt class="stage-{stage.name}">{stage.label}</dt>
        <dd>{explanation(stage)}</dd>
      }
    </dl>
    <h3>"Your hands"</h3>
    <dl class="terms">
      <dt>"Tap"</dt>
      <dd>
        "Serves a meal, which sinks. If you tap an animal that you aren't following, you follow it instead."
      </dd>
      <dt>"Drag"</dt>
      <dd>"Makes a current that carries food and swimmers."</dd>
      <dt>"Scrub"</dt>
      <dd>"Drag to and fro until the water churns pink, to frighten the swimmers in it."</dd>
      <dt>"Swim off"</dt>
      <dd>
        "Tells the polyp that you're following to give up the rest of this childhood's buds, for an early start. It costs nothing, and the polyp needn't be ripe or have 40%. It goes at once in a mild season, and waits out a hard one first. The next time that it's a polyp, it buds as usual."
      </dd>
    </dl>
    <h3>"Sending them out on the tide"</h3>
    <dl class="terms">
      <dt>"High tide"</dt>
      <dd>
        "The surface is open for the last four days of every spring and autumn. The forecast says when."
      </dd>
      <dt>"Ready"</dt>
      <dd>
        "A medusa is ready when it has returned to youth, has 60% in reserve, and has no press of Frighten still working on it. At high tide it wears a ring. With five or more living, the hint names the one that would score most, unless something is more urgent."
      </dd>
      <dt>"Lift"</dt>
      <dd>
        "Drag up through it, or follow it and press Shift and Up, about once a second. Any faster may frighten it into reversing. It leaves when it touches the surface in your rising current. The oldest goes first, and the last one living never leaves."
      </dd>
      <dt>"At sea"</dt>
      <dd>
        "It frees its room and never comes back. It scores a point for each of its returns to youth."
      </dd>
      <dt>"Medals"</dt>
      <dd>
        "Reach day 144 with 5 points for bronze, 12 for silver or 20 for gold. That's also when a founder's best score is set. Later points change neither, and a line that ends earlier gets neither."
      </dd>
    </dl>
    <h3>"Keys"</h3>
    <shortcuts.Sheet commands={commands.all}/>
  </dialog.Dialog>
}
