// Which animal a tap is on.
part of tank

// Of the living animals whose outlines hold a place, the one whose bell or head is nearest. `lead`
// is how much of the next tick has gone by, since they're drawn that much further on.
pub fn Tank.animal_at(self, place: Vector, lead: F64 = 0.0) -> Size? {
  @living_ids()
    .map(id => (id, place - @bodies[id].velocity * lead))
    .filter(((id, at)) => outline.holds(@colony.animals[id], @bodies[id], at))
    .min_by(((id, at)) => @center_of(id).distance_to(at))?.0
}
