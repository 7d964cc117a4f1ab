// Whether a polyp will bud. The hints, its status and its meter all ask here.
import ./tank { Tank }
import ../life/laws { is_living }

// What a polyp will do next, in a mild season. It needs 40% for either of the first two.
pub type Plan = bud | swim_off | go_as_told

// Room is judged as the tank stands, so a death, a departure or another's bud may change this.
pub fn plan_of(tank: Tank, id: Size) -> Plan {
  claim (result == :go_as_told) == tank.bodies[id].is_told_to_swim
  claim (result == :bud)
    == (not tank.bodies[id].is_told_to_swim
      and tank.colony.animals[id].buds < 2
      and tank.colony.animals.count(animal => is_living(animal)) < 16)

  if tank.bodies[id].is_told_to_swim { return :go_as_told }
  if tank.colony.animals[id].is_done_budding(tank.colony.has_room()) { :swim_off } else { :bud }
}
