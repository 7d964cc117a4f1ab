// What an animal is doing now, and what it's waiting for.
import ../life/animal { Animal }
import ../life/laws { is_living }
import ../tank/budding { Plan }
import ../tank/fright
import ../tank/tank { Tank }

// Its stage while it's living in the tank, and after that what became of it.
pub fn standing(animal: Animal) -> Str {
  match animal.fate() {
    :living => animal.stage.label
    :at_sea => "At sea"
    :dead => "Died"
  }
}

pub fn describe(tank: Tank, id: Size) -> Str {
  spec it = tank.colony.animals[id]
  spec is_promised = fright.would_reverse(it, tank.seed, tank.tick())
  claim (result == "It would reverse if it were frightened.") == is_promised
  claim (result == "It may be too thin by the time a fright takes hold.")
    == (it.stage == :medusa and not it.is_at_sea and it.reserves >= 4000 and not is_promised)

  // It speaks of a bud just when a polyp could have one.
  claim (result == "Growing a swimmer." or result == "Too thin to bud. It needs a meal.")
    == (it.stage == :polyp
      and is_living(it)
      and it.buds < 2
      and tank.colony.animals.count(other => is_living(other)) < 16
      and not tank.bodies[id].is_told_to_swim
      and (tank.colony.age / 720) % 2 == 0)

  animal = tank.colony.animals[id]
  if animal.is_at_sea { return "Swimming free in the open sea." }
  if not animal.is_alive() { return "Its reserves ran out." }
  match animal.stage {
    :larva => "Sinking toward a place to settle."
    :polyp =>
      polyp_status(budding.plan_of(tank, id), tank.weather().is_hard(), animal.is_well_fed())
    :ephyra => "A young swimmer. It can't reverse yet."
    :medusa => medusa_status(
      fright.would_reverse(animal, tank.seed, tank.tick()),
      animal.is_stressed(),
      animal.is_well_fed(),
    )
    :shrinking => "Growing young. Nothing can stop it now."
    :blob => "Remaking itself, cell by cell."
  }
}

table polyp_status(plan: Plan, is_hard_season: Bool, is_fed: Bool) -> Str {
  :go_as_told | true  | _     => "It will swim off when the sea is mild again."
  :go_as_told | false | _     => "About to swim off."
  _           | true  | _     => "Waiting out the season."
  :swim_off   | false | true  => "Getting ready to swim off."
  :swim_off   | false | false => "Too thin to swim off by itself. It needs a meal."
  :bud        | false | true  => "Growing a swimmer."
  :bud        | false | false => "Too thin to bud. It needs a meal."
}

table medusa_status(would_reverse: Bool, is_stressed: Bool, is_fed: Bool) -> Str {
  true  | _     | _     => "It would reverse if it were frightened."
  false | _     | true  => "It may be too thin by the time a fright takes hold."
  false | true  | false => "Frightened, but too thin to reverse."
  false | false | false => "Too thin to reverse if trouble comes."
}
