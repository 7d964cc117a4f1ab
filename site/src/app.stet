// The page: a tank, with a panel beside it.
import widgets/dialog
import widgets/toasts
import ./commands
import ./game
import ./views/aquarium { Aquarium }
import ./views/ending { Ending }
import ./views/forecast { Forecast }
import ./views/guide { Guide }
import ./views/hint { Hint }
import ./views/lineage { Lineage }
import ./views/pantry { Pantry }
import ./views/portrait { Portrait }
import ./views/story { Story }
import ./views/top_bar { TopBar }
import ./views/welcome { Welcome }

view Page() {
  <main
    class="dark"
    on.keydown={commands.press(event)}
    on.pointerup={aquarium.note_other_release(event)}
  >
    <TopBar/>
    <div class="bench">
      <section class="habitat" aria-label="Tank">
        <Forecast/>
        <div class="glass">
          <Aquarium/>
          if game.phase == :keeping and game.is_paused { <PauseSign/> }
          if game.phase is :won | :lost { <Ending/> }
        </div>
        if game.phase != :choosing { <Pantry/> }
        <Hint/>
      </section>
      if game.phase == :choosing { <Welcome/> } else { <Portrait/> }
    </div>
    if game.phase != :choosing {
      <div class="records"><Story/><Lineage/></div>
    }
    if game.shows_guide { <Guide/> }
    <dialog.ConfirmDialog/>
    <toasts.ToastList/>
  </main>
}

view PauseSign() {
  <p class="paused">
    <span>"Paused"</span>
    <button class="link" on.click={game.toggle_pause()}>"Carry on"</button>
  </p>
}
