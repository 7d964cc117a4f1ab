// The forecast and the keeper's advice, in words.
import ./names { name_of }
import ./voyage
import ../tank/advice { Advice }
import ../tank/budding
import ../tank/sea { Weather }
import ../tank/tank { Tank }
import ../tank/tide

pub table outlook(weather: Weather) -> Str {
  :bloom    => "Thick with plankton"
  :fair     => "Some plankton"
  :slugs    => "Polyps get grazed"
  :heatwave => "Swimmers panic fast"
  :storm    => "Swimmers are battered"
  :freeze   => "No food, slow panic"
  :famine   => "No food, and no panic"
}

pub fn tide_outlook(tick: Size) -> Text {
  next = tide.days_until_next(tick).with_noun("day", "days")
  if not tide.is_high(tick) { return "High tide in {next}" }
  "High tide now, {sea.days_left_in_season(tick).with_noun("day", "days")} left. Next in {next}"
}

pub fn hint(tip: Advice, tank: Tank) -> Text {
  match tip {
    :watch_larva => "{name_of(0)} is a larva, looking for a place on the floor to settle."
    :feed(id, :to_bud) => if tank.weather() == :slugs {
      "The slug bites about a quarter out of each polyp that it passes. Feed {name_of(id)}, so that it can bud and swim."
    } else {
      "A polyp can't reach the plankton. Feed {name_of(id)}, and it will bud swimmers that can."
    }
    :feed(id, :to_swim) => if tank.weather() == :slugs {
      "The slug bites about a quarter out of each polyp that it passes. Feed {name_of(id)} so that it can swim. Swim off needs no meal."
    } else {
      "A polyp can't reach the plankton. Feed {name_of(id)} so that it can swim, or press Swim off, which needs no meal."
    }
    :feed(id, :to_reverse) =>
      "{name_of(id)} is too thin to finish a reversal. A meal would give it the chance."
    :feed(id, :to_afford_a_fright) =>
      "{name_of(id)} is nearly too thin to finish a reversal. A meal would give it some to spare."
    :feed(id, :to_survive) => "{name_of(id)} is starving."
    :frighten(id) => "{danger(tank.weather())} Frighten {name_of(id)} while it has the reserves."
    :send(id) => "{name_of(id)} would score {voyage.points(tank.colony.animals[id].returns())} at sea. Lift it to the surface: drag up through it, or follow it and press Shift and Up."
    :brace => warning(tank)
    :wait_it_out =>
      "Polyps burn almost nothing, and won't {next_for_polyps(tank)} until the sea is mild again."
    :enjoy => "The sea is mild. Swimmers fatten on plankton, and a current can sweep some down to the polyps."
  }
}

// What the polyps are waiting to do. It isn't to bud if none of them can.
fn next_for_polyps(tank: Tank) -> Str {
  polyps = tank.living_ids().filter(id => tank.is_living_polyp(id))
  can_any_bud = polyps.any(id => budding.plan_of(tank, id) == :bud)
  if can_any_bud or polyps.is_empty() { "bud" } else { "swim off" }
}

// In a mild season, the only danger is a famine that's a day away.
table danger(weather: Weather) -> Str {
  :heatwave => "In this heat, a medusa can get too thin to reverse before it panics."
  :storm    => "In these storms, a medusa can get too thin to reverse before it panics."
  :freeze   => "In this cold, a medusa can get too thin to reverse before it panics."
  else      => "In a famine, a medusa stays calm until it's too thin to reverse."
}

fn warning(tank: Tank) -> Text {
  coming = sea.weather(tank.seed, tank.season() + 1)
  days = sea.days_left_in_season(tank.tick()).with_noun("day", "days")
  plan = if coming == :famine {
    "It won't frighten your swimmers in time, so be ready to stir them into reversing."
  } else {
    "Swimmers must still have 40% by the time they panic, so even a full one may need your help."
  }

  "{coming.label} in {days}. {plan}"
}
