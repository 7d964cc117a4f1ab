// The meals in stock, and a reminder of the gestures.
import ../game
import ../tank/tank { pantry_size }

pub view Pantry() {
  <div class="pantry">
    <span class="meals">
      for slot in 0..pantry_size {
        <span class="meal" class.stocked={slot < game.tank.meals}></span>
      }
      <strong>{game.tank.meals.with_noun("meal", "meals")}</strong>
    </span>
    <span class="muted">
      <b>"Tap"</b>" to feed · " <b>"drag"</b>" for a current · " <b>"scrub"</b>" to frighten"
    </span>
  </div>
}
