// What an animal is doing now, and what it's waiting for.
import ../life/animal { Animal }
import ../life/laws { is_living }
import ../tank/fright
import ../tank/sea

// Its stage while it's living in the tank, and after that what became of it.
pub fn standing(animal: Animal) -> Str {
  match animal.fate() {
    :living => animal.stage.label
    :at_sea => "At sea"
    :dead => "Died"
  }
}

pub fn describe(
  animal: Animal,
  seed: Int,
  tick: Size,
  is_told_to_swim: Bool = false,
  has_room: Bool = true,
) -> Str {
  spec is_promised = fright.would_reverse(animal, seed, tick)
  claim (result == "It would reverse if it were frightened.") == is_promised
  claim (result == "It may be too thin by the time a fright takes hold.")
    == (animal.stage == :medusa
      and not animal.is_at_sea
      and animal.reserves >= 4000
      and not is_promised)

  // It speaks of a bud just when a polyp could have one.
  claim (result == "Growing a swimmer." or result == "Too thin to bud. It needs a meal.")
    == (animal.stage == :polyp
      and is_living(animal)
      and animal.buds < 2
      and has_room
      and not is_told_to_swim
      and (tick / 720) % 2 == 0)

  if animal.is_at_sea { return "Swimming free in the open sea." }
  if not animal.is_alive() { return "Its reserves ran out." }
  match animal.stage {
    :larva => "Sinking toward a place to settle."
    :polyp => polyp_status(
      is_told_to_swim,
      sea.weather(seed, sea.season_at(tick)).is_hard(),
      animal.is_done_budding(has_room),
      animal.is_well_fed(),
    )
    :ephyra => "A young swimmer. It can't reverse yet."
    :medusa => medusa_status(
      fright.would_reverse(animal, seed, tick),
      animal.is_stressed(),
      animal.is_well_fed(),
    )
    :shrinking => "Growing young. Nothing can stop it now."
    :blob => "Remaking itself, cell by cell."
  }
}

table polyp_status(
  is_told_to_swim: Bool,
  is_hard_season: Bool,
  is_done_budding: Bool,
  is_fed: Bool,
) -> Str {
  true  | true  | _     | _     => "It will swim off when the sea is mild again."
  true  | false | _     | _     => "About to swim off."
  false | true  | _     | _     => "Waiting out the season."
  false | false | true  | true  => "Getting ready to swim off."
  false | false | true  | false => "Too thin to swim off by itself. It needs a meal."
  false | false | false | true  => "Growing a swimmer."
  false | false | false | false => "Too thin to bud. It needs a meal."
}

table medusa_status(would_reverse: Bool, is_stressed: Bool, is_fed: Bool) -> Str {
  true  | _     | _     => "It would reverse if it were frightened."
  false | _     | true  => "It may be too thin by the time a fright takes hold."
  false | true  | false => "Frightened, but too thin to reverse."
  false | false | false => "Too thin to reverse if trouble comes."
}
