// The proof that one press of Frighten keeps the promise that a medusa's status makes. The page
// runs none of this.
part of tank

// A medusa that has the promise is shrinking a day after one press, whatever else is in the tank.
pub fn a_day_after_one_press(take tank: Tank, id: Size) -> Tank {
  require id < tank.bodies.size and would_reverse(tank.colony.animals[id], tank.seed, tank.tick())
  claim id < result.bodies.size and result.colony.animals[id].stage == :shrinking

  tank.frighten(id)
  for passed in 0..60 {
    invariant id < tank.bodies.size and is_shrinking_in(60 - passed, tank, id)

    tank.pass_tick()
  }

  tank
}

// If every fright was felt in a tick, each one that's sure to work is a tick nearer to it.
proof fn felt_frights_come_nearer(before: Tank, after: Tank, conditions: [Conditions]) {
  require conditions.size == before.bodies.size and after.seed == before.seed
  require all_live_lawfully(before.colony, after.colony) and all_stay(before.colony, after.colony)
  require all_explained_by(conditions, before.colony, after.colony)
  require all_frights_are_felt(before, conditions)
  require every id in 0..before.bodies.size {
    if after.colony.animals[id].stage == :medusa {
      after.bodies[id].frightened_until == before.bodies[id].frightened_until
    }
  }

  claim frights_come_nearer(before, after)

  prove every id in 0..before.bodies.size {
    every ticks in 1..=60 {
      if is_shrinking_in(ticks, before, id) { is_shrinking_in(ticks - 1, after, id) }
    }
  } by {
    (was, now) = (before.colony.animals[id], after.colony.animals[id])
    if was.stage == :medusa and is_shrinking_in(60, before, id) {
      prove is_living(was) and not now.is_at_sea
      prove is_felt(was, before.bodies[id], before.weather(), before.tick(), conditions[id])
      prove is_explained_by(conditions[id], was, now)
      fright.promise_outlasts_a_tick(was, now, before.seed, before.tick())
    }
  }
}
