// What an animal's chances on the tide are, and the news when it goes.
import ./names { name_of }
import ../life/animal { seagoing_reserves }
import ../life/units { percent }
import ../tank/tank { Tank }

pub fn points(count: Int) -> Text { count.with_noun("point", "points") }

// What it would score or what it lacks, if there's anything to say.
pub fn prospect(tank: Tank, id: Size) -> Text? {
  subject = tank.colony.animals[id]
  if subject.is_at_sea { return "It scored {points(subject.returns())}." }
  if not subject.is_alive() { return none }
  if tank.colony.living() == 1 { return "The last living animal never leaves." }
  if subject.stage != :medusa { return none }
  if tank.is_ready(id) {
    return "Ready for the tide. It would score {points(subject.returns())}."
  }

  var needs = List<Text>()
  if subject.returns() == 0 { needs.push("a return to youth") }
  if subject.reserves < seagoing_reserves { needs.push("{percent(seagoing_reserves)}% in reserve") }
  if tank.bodies[id].is_frightened_at(tank.tick()) { needs.push("its fright to pass") }
  last = needs.pop() else panic("a medusa that isn't ready lacks something")
  "To go to sea, it needs {if needs.is_empty() { last } else { "{needs.join(", ")} and {last}" }}."
}

// Names everyone who left on the latest tick, if anyone did.
pub fn news(tank: Tank) -> Text? {
  var sentences = List<Text>()
  for id, subject in tank.colony.animals {
    if subject.is_at_sea and subject.born + subject.age == tank.tick() {
      sentences.push("{name_of(id)} rode the tide out to sea, for {points(subject.returns())}.")
    }
  }

  if sentences.is_empty() { none } else { sentences.join(" ") }
}
