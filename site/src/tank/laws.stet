// The rules of the tank, as its claims state them. They judge the code, so they're kept apart from
// it, and have numbers of their own. The rules for a single life are in life/laws.stet.
part of tank

// ---- Perches, and the presses of Swim off and Frighten

// No two living animals have the same perch.
spec fn are_perched_apart(colony: Colony, bodies: [Body]) -> Bool {
  require bodies.size == colony.animals.size

  every id in 0..bodies.size {
    every other in 0..id {
      if is_living(colony.animals[id]) and is_living(colony.animals[other]) {
        bodies[id].perch is none or bodies[id].perch != bodies[other].perch
      }
    }
  }
}

// One that isn't born yet hasn't been told to swim off.
spec fn is_told(tank: Tank, id: Size) -> Bool {
  id < tank.bodies.size and tank.bodies[id].is_told_to_swim
}

// A polyp swims off early just if it has been told to.
spec fn the_told_swim_off_early(before: Tank, after: Tank) -> Bool {
  require before.bodies.size <= after.bodies.size

  is_mild = (before.colony.age / 720) % 2 == 0
  every id in 0..before.bodies.size {
    swims_off_lawfully(id, before.colony, after.colony, is_told(before, id), is_mild)
  }
}

// Having been told to swim off lasts just while it's a polyp.
spec fn presses_last_while_polyps(before: Tank, after: Tank) -> Bool {
  every id in 0..after.bodies.size {
    is_told(after, id) == (is_told(before, id) and after.colony.animals[id].stage == :polyp)
  }
}

// Nobody's fright has changed, and nor has who's been told to swim off.
spec fn keeps_presses(before: Tank, after: Tank) -> Bool {
  after.bodies.size == before.bodies.size and every id in 0..after.bodies.size {
    after.bodies[id].frightened_until == before.bodies[id].frightened_until
      and is_told(after, id) == is_told(before, id)
  }
}

// It's sure to be shrinking after this many ticks. Either it is already, or it's in a fright that
// it can pay for, and that will last until it takes hold.
spec fn is_shrinking_in(ticks: Int, tank: Tank, id: Size) -> Bool {
  require id < tank.bodies.size

  animal = tank.colony.animals[id]
  if animal.stage == :shrinking { return animal.stage_age + ticks < 90 }
  would_reverse(animal, tank.seed, tank.tick())
    and ticks_to_take_hold(animal) <= ticks
    and tank.tick() + ticks_to_take_hold(animal) <= tank.bodies[id].frightened_until
}

// A fright that's sure to work comes a tick nearer to it.
spec fn frights_come_nearer(before: Tank, after: Tank) -> Bool {
  require before.bodies.size <= after.bodies.size

  every id in 0..before.bodies.size {
    every ticks in 1..=60 {
      if is_shrinking_in(ticks, before, id) { is_shrinking_in(ticks - 1, after, id) }
    }
  }
}

// ---- Feeding and hardship

// An animal gets one morsel at most, and no great shock. Only the slug drains a polyp.
spec fn may_befall(animal: Animal, weather: Weather, conditions: Conditions) -> Bool {
  conditions.food is 0 | 520 | 800
    and conditions.drain <= 100
    and conditions.strain <= 500
    and conditions.is_fit_for_swimmers == not weather.is_hard()
    and if animal.stage == :polyp {
      conditions.drain == 0 or (conditions.drain == 45 and weather == :slugs)
    }
}

// A frightened medusa gets the fright's whole strain, and no drain but the season's.
spec fn is_felt(
  animal: Animal,
  its_body: Body,
  weather: Weather,
  tick: Size,
  conditions: Conditions,
) -> Bool {
  if animal.stage == :medusa and is_living(animal) and tick < its_body.frightened_until {
    conditions.strain >= 260 and conditions.drain == sea.drain(weather, tick)
  }
}

spec fn all_frights_are_felt(tank: Tank, conditions: [Conditions]) -> Bool {
  require conditions.size == tank.bodies.size

  every id in 0..tank.bodies.size {
    is_felt(tank.colony.animals[id], tank.bodies[id], tank.weather(), tank.tick(), conditions[id])
  }
}

// The dead hear nothing.
spec fn is_passed_on(tank: Tank, id: Size, conditions: Conditions) -> Bool {
  require id < tank.bodies.size

  conditions.is_told_to_swim == (is_told(tank, id) and is_living(tank.colony.animals[id]))
}

spec fn is_fair_exposure(tank: Tank, id: Size, weather: Weather, conditions: Conditions) -> Bool {
  require id < tank.bodies.size

  may_befall(tank.colony.animals[id], weather, conditions)
    and is_felt(tank.colony.animals[id], tank.bodies[id], weather, tank.tick(), conditions)
    and is_passed_on(tank, id, conditions)
}

// Apart from its upkeep, one morsel and one bite from the slug, all that changes a polyp's reserves
// is what it gives to its bud.
spec fn loses_what_it_gives(id: Size, before: Colony, after: Colony) -> Bool {
  require id < before.animals.size <= after.animals.size

  given = given_by(id, after.animals[before.animals.size..])
  any morsel in [0, 520, 800] {
    any bite in [0, 45] {
      is_accounted_for(before.animals[id], after.animals[id], morsel - bite, given)
    }
  }
}

spec fn all_lose_what_they_give(before: Colony, after: Colony) -> Bool {
  require before.animals.size <= after.animals.size

  every id in 0..before.animals.size { loses_what_it_gives(id, before, after) }
}

spec fn all_give_warning(before: Colony, after: Colony) -> Bool {
  require before.animals.size <= after.animals.size

  every id in 0..before.animals.size { gives_warning(before.animals[id], after.animals[id]) }
}

// A season lasts 720 ticks, and every second one is hard.
spec fn polyps_wait_out_hard_seasons(before: Colony, after: Colony) -> Bool {
  if (before.age / 720) % 2 == 1 { polyps_wait(before, after) }
}

// The pantry gains a meal every three days, up to five.
spec fn restocks_on_time(before: Tank, after: Tank) -> Bool {
  after.meals == if after.colony.age % 180 == 0 { min(before.meals + 1, 5) } else { before.meals }
}

// ---- Leaving on the tide

// It's a medusa with a return to youth and 60% in reserve, and no press of Frighten is working on
// it.
spec fn is_seaworthy(tank: Tank, id: Size) -> Bool {
  require id < tank.bodies.size

  animal = tank.colony.animals[id]
  animal.stage == :medusa
    and returns_of(animal) >= 1
    and animal.reserves >= 6000
    and tank.bodies[id].frightened_until <= tank.colony.age
}

// It's judged as the tick has left it. The tick belongs to the tide in which it started.
spec fn could_go(tank: Tank, id: Size, start: Size) -> Bool {
  require id < tank.bodies.size

  (start / 720) % 2 == 0 and start % 720 >= 480 and is_seaworthy(tank, id) and tank.is_lifted(id)
}

spec fn has_left(id: Size, before: Colony, after: Colony) -> Bool {
  require id < after.animals.size

  after.animals[id].is_at_sea and not (id < before.animals.size and before.animals[id].is_at_sea)
}

spec fn is_last_and_youngest(id: Size, before: Colony, after: Colony) -> Bool {
  require id < after.animals.size

  after.animals.count(animal => is_living(animal)) == 1 and every other in 0..after.animals.size {
    if has_left(other, before, after) { after.animals[other].age >= after.animals[id].age }
  }
}

// An animal leaves only if it's ready, at high tide, in the keeper's own current, and with another
// left alive in the tank.
spec fn none_leaves_unless_it_could(before: Tank, after: Tank) -> Bool {
  every id in 0..after.bodies.size {
    if has_left(id, before.colony, after.colony) {
      could_go(after, id, before.tick())
        and after.colony.animals.count(animal => is_living(animal)) >= 1
    }
  }
}

// One that could go only stays if it's the last, and then none that went was younger.
spec fn none_stays_unless_it_must(before: Tank, after: Tank) -> Bool {
  every id in 0..after.bodies.size {
    if is_living(after.colony.animals[id]) and could_go(after, id, before.tick()) {
      is_last_and_youngest(id, before.colony, after.colony)
    }
  }
}

spec fn is_at_the_gate(tank: Tank, id: Size) -> Bool {
  require id < tank.bodies.size

  is_living(tank.colony.animals[id]) and is_seaworthy(tank, id) and tank.is_lifted(id)
}

// Nothing has changed but that some have left, who were the oldest that could, and not the last.
spec fn has_only_let_out(before: Tank, after: Tank) -> Bool {
  (was, now) = (before.colony.animals, after.colony.animals)
  (after.seed, after.meals, after.colony.age) == (before.seed, before.meals, before.colony.age)
    and identical(after.bodies, before.bodies)
    and identical(after.water, before.water)
    and every id in 0..was.size {
      identical(now[id], was[id])
        or (has_only_left(was[id], now[id])
          and is_at_the_gate(before, id)
          and after.colony.living() >= 1
          and every other in 0..was.size {
            if is_living(now[other]) and is_at_the_gate(before, other) {
              was[id].age >= was[other].age
            }
          })
    }
}
