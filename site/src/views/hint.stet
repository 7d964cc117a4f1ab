// One line of advice, with a button that finds the animal that it's about.
import icons { Icon }
import ../game
import ../tank/advice
import ../words/hints
import ../words/names { name_of }

pub view Hint() {
  live tip = advice.advise(game.tank)

  <div class="hint">
    <Icon name={icons.lightbulb}/>
    <p>
      match game.phase {
        :choosing => "This colony is keeping itself while you choose. Try dragging through the water."
        :keeping => "{hints.hint(@tip, game.tank)}"
        :won | :lost => "Every life in the lineage is written down below."
      }
    </p>
    if game.phase == :keeping and @tip.subject() is some(id) and id != game.followed {
      <button class="small" on.click={game.follow(id)}>"Find {name_of(id)}"</button>
    }
  </div>
}
