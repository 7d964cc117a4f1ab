// What one tick does, and in what order.
part of tank

// The claims are spelled out in laws.stet and life/laws.stet.
pub fn Tank.pass_tick(edit self) {
  claim all_live_lawfully(old @colony, @colony)
  claim all_bud_lawfully(old @colony, @colony)
  claim all_lose_what_they_give(old @colony, @colony)
  claim all_give_warning(old @colony, @colony)
  claim @colony.animals.count(animal => is_living(animal)) <= 16
  claim polyps_wait_out_hard_seasons(old @colony, @colony)
  claim frights_come_nearer(old self, self)
  claim the_told_swim_off_early(old self, self)
  claim presses_last_while_polyps(old self, self)
  claim none_leaves_unless_it_could(old self, self)
  claim none_stays_unless_it_must(old self, self)
  claim restocks_on_time(old self, self)

  // A tick belongs to the season and the tide in which it starts.
  (weather, start) = (@weather(), @tick())
  @move_water(weather)
  @move_animals(weather)
  conditions = @expose_animals(weather)
  @age_colony(conditions)
  @restock_pantry()
  @let_out_to_sea(start)
}

// Each animal lives through its conditions, and the clock moves on. A new swimmer, whether it's a
// bud or the polyp itself, sets off from the top of the stalk.
fn Tank.age_colony(edit self, conditions: [Conditions]) {
  require conditions.size == @bodies.size
  proved require every id in 0..@bodies.size {
    if is_told(self, id) and is_living(@colony.animals[id]) { @bodies[id].perch is not none }
  }

  claim all_live_lawfully(old @colony, @colony)
  claim all_bud_lawfully(old @colony, @colony)
  claim all_stay(old @colony, @colony)
  claim all_accounted_for(old @colony, @colony, conditions)
  claim all_explained_by(conditions, old @colony, @colony)
  claim all_swim_off_lawfully(conditions, old @colony, @colony)
  claim presses_last_while_polyps(old self, self)
  claim if all_frights_are_felt(old self, conditions) { frights_come_nearer(old self, self) }
  claim if conditions.all(it => not it.is_fit_for_swimmers) { polyps_wait(old @colony, @colony) }
  claim every id in 0..old @bodies.size {
    if @colony.animals[id].stage == :medusa {
      @bodies[id].frightened_until == (old @bodies)[id].frightened_until
    }
  }

  centers = List.filled_by(@bodies.size, id => @center_of(id))
  @colony.pass_tick(conditions)
  @bodies = List.filled_by(@colony.animals.size, id => {
    animal = @colony.animals[id]
    if id >= centers.size {
      Body { position: centers[animal.parent else panic("a bud has a parent")] }
    } else if animal.stage == :ephyra and @bodies[id].perch is not none {
      Body { position: centers[id] }
    } else {
      @bodies[id]
    }
  })

  proof if all_frights_are_felt(old self, conditions) {
    felt_frights_come_nearer(old self, self, conditions)
  }
}

fn Tank.restock_pantry(edit self) {
  if @tick() % restock_ticks == 0 and @meals < pantry_size { @meals += 1 }
}
