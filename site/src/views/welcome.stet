// The panel in which a lineage is chosen and begun.
import ./gene_chart { GeneChart }
import ../game
import ../game/best_scores
import ../life/founders { Founder, genes_of }
import ../words/voyage

pub view Welcome() {
  <form class="panel" on.submit={game.begin()}>
    <h2>"One larva, three years"</h2>
    <p>
      "When life gets hard, " <i>"Turritopsis dohrnii"</i>
      " shrinks to a blob and starts over as a polyp. Time its meals and currents, and carry its line through twelve seasons."
    </p>
    <fieldset>
      <legend>"Choose a founder"</legend>
      for founder in Founder.all { <Choice founder={founder}/> }
    </fieldset>
    <button class="primary">"Release the larva"</button>
  </form>
}

view Choice(founder: Founder) {
  <label style.--hue={genes_of(founder).hue}>
    <input
      type="radio"
      name="founder"
      aria-label={founder.home}
      checked={game.founder == founder}
      on.change={game.choose(founder)}
    />
    <span class="about">
      <strong>{founder.home}</strong>
      <span class="muted">{founder.character}</span>
      <span class="best muted" class.is-set={best_scores.of(founder) is not none}>
        if best_scores.of(founder) is some(best) {
          "Best: {voyage.points(best)}"
        } else {
          "No best score yet"
        }
      </span>
      <GeneChart genes={genes_of(founder)}/>
    </span>
  </label>
}
