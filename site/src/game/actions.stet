// What a player can do to the animals and the water.
part of game

pub live can_tend = @phase == :keeping and @tank.colony.animals[@followed].is_alive()
pub live can_frighten = @can_tend and @tank.colony.animals[@followed].stage.is_swimmer()
pub live can_tell_to_swim = @can_tend and @tank.is_living_polyp(@followed)
pub live next_to_follow = next_after(@followed, @tank.living_ids())

pub fn follow(id: Size) {
  if id < @tank.colony.animals.size { @followed = id }
}

pub fn follow_next() {
  if @next_to_follow is some(id) { follow(id) }
}

fn next_after(current: Size, ids: [Size]) -> Size? {
  others = ids.filter(id => id != current)
  others.min_by(id => (id < current, id))
}

pub fn feed_followed() {
  if @can_tend { after_feeding(@tank.feed(@followed)) }
}

pub fn frighten_followed() {
  if not @can_frighten { return }
  @tank.frighten(@followed)
  save_if_paused()
}

// This saves a running game too, since a reload mustn't lose the press.
pub fn tell_followed_to_swim() {
  if not @can_tell_to_swim { return }
  @tank.tell_to_swim(@followed)
  save()
}

// The same as one stroke from edge to edge of the tank, through the animal.
pub fn sweep_past_followed(direction: Vector) {
  if not @can_tend { return }
  center = @tank.center_of(@followed)
  span = direction * space.width
  _ = stroke((center - span).kept_in_water(0.0), (center + span).kept_in_water(0.0))
}

// A tap on another animal follows it, and any other tap serves a meal.
pub fn tap(place: Vector, touched: Size?) {
  if @phase != :keeping { return }
  if touched is some(id) and id != @followed {
    follow(id)
  } else {
    after_feeding(@tank.serve_meal(place))
  }
}

// Returns the place that the stroke goes on from.
pub fn stroke(from: Vector, to: Vector) -> Vector {
  if @phase is :won | :lost { return to }
  reached = @tank.stroke(from, to)
  if reached != from { save_if_paused() }
  reached
}

fn after_feeding(was_served: Bool) {
  if was_served { save_if_paused() } else { notices.announce_empty_pantry() }
}
