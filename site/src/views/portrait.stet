// The panel about the animal that's being followed.
import icons { Icon }
import ./gene_chart { GeneChart }
import ./life_dial { LifeDial }
import ../game
import ../life/animal { ample_reserves, high_stress }
import ../life/units { Level, percent, whole_days }
import ../tank/budding
import ../words/names { name_of }
import ../words/status
import ../words/voyage

live subject = game.tank.colony.animals[game.followed]
live name = name_of(game.followed)

// What it next needs 40% for. A polyp that has been told to swim off goes without that.
live use_of_reserves = match @subject.stage {
  :larva => "bud"
  :polyp => match budding.plan_of(game.tank, game.followed) {
    :bud => "bud"
    :swim_off => "swim off"
    :go_as_told => "reverse"
  }
  else => "reverse"
}

pub view Portrait() {
  <section class="panel portrait" aria-label="The animal that you're following">
    <Heading/>
    <LifeDial subject={@subject}/>
    <div>
      <p class="doing">{status.describe(game.tank, game.followed)}</p>
      <p class="prospect" class.ready={game.tank.is_ready(game.followed)}>
        {voyage.prospect(game.tank, game.followed) else ""}
      </p>
    </div>
    <Meter
      label="Reserves"
      level={@subject.reserves}
      threshold={ample_reserves}
      purpose={@use_of_reserves}
    />
    <Meter
      label="Stress"
      level={@subject.stress}
      threshold={high_stress}
      purpose="reverse"
      class="stress"
    />
    <div class="care">
      <button class="primary" disabled={not game.can_tend} on.click={game.feed_followed()}>
        <Icon name={icons.shrimp}/>"Feed {@name}"
      </button>
      <button disabled={not game.can_frighten} on.click={game.frighten_followed()}>
        <Icon name={icons.tornado}/>"Frighten"
      </button>
      <button disabled={not game.can_tell_to_swim} on.click={game.tell_followed_to_swim()}>
        <Icon name={icons.arrow_up_from_line}/>"Swim off"
      </button>
    </div>
  </section>
}

view Heading() {
  live origin = if @subject.parent is some(parent) {
    "bud of {name_of(parent)}"
  } else {
    "the founder"
  }

  <header>
    <div>
      <h2>{@name}</h2>
      <p class="muted summary">
        "{status.standing(@subject)}, {whole_days(@subject.age).with_noun("day", "days")} old, {@origin}"
      </p>
      <GeneChart genes={@subject.genes}/>
    </div>
    <button
      class="ghost icon"
      aria-label="Follow the next animal"
      disabled={game.next_to_follow is none}
      on.click={game.follow_next()}
    >
      <Icon name={icons.chevron_right}/>
    </button>
  </header>
}

view Meter(label: Str, level: Level, threshold: Level, purpose: Str, ...div) {
  <div ...>
    <p class="reading">
      <strong>"{label} {percent(level)}%"</strong>
      <span class="muted">"{percent(threshold)}% to {purpose}"</span>
    </p>
    <div class="track">
      <span class="fill" class.met={level >= threshold} style.width="{percent(level)}%"></span>
      <span class="notch" style.left="{percent(threshold)}%"></span>
    </div>
  </div>
}
