// What an animal's chances on the tide are, the news when it goes, and what that has earned.
import ./names { name_of }
import ../life/animal { seagoing_reserves }
import ../life/colony { Colony }
import ../life/units { percent }
import ../tank/score { final_points, medal_for, next_medal }
import ../tank/tank { Tank }

pub fn points(count: Int) -> Text { count.with_noun("point", "points") }

// What it would score or what it lacks, if there's anything to say.
pub fn prospect(tank: Tank, id: Size) -> Text? {
  subject = tank.colony.animals[id]
  if subject.is_at_sea { return "It scored {points(subject.returns())}." }
  if not subject.is_alive() { return none }
  if tank.colony.living() == 1 { return "The last living animal never goes to sea." }
  if subject.stage != :medusa { return none }
  if tank.is_ready(id) {
    return "Ready for the tide. It would score {points(subject.returns())}."
  }

  var needs = List<Text>()
  if subject.returns() == 0 { needs.push("a return to youth") }
  if subject.reserves < seagoing_reserves { needs.push("{percent(seagoing_reserves)}% in reserve") }
  if tank.bodies[id].is_frightened_at(tank.tick()) { needs.push("its fright to pass") }
  last = needs.pop() else panic("a medusa that isn't ready lacks something")
  "To go to sea, it needs {if needs.is_empty() { last } else { "{needs.join(", ")} and {last}" }}."
}

// Names everyone who left on the latest tick, if anyone did.
pub fn news(tank: Tank) -> Text? {
  var sentences = List<Text>()
  for id, subject in tank.colony.animals {
    if subject.is_at_sea and subject.last_tick() == tank.tick() {
      sentences.push("{name_of(id)} rode the tide out to sea, for {points(subject.returns())}.")
    }
  }

  if sentences.is_empty() { none } else { sentences.join(" ") }
}

// What the next medal needs, until day 144 has settled it.
pub fn medal_progress(colony: Colony) -> Text {
  if final_points(colony) is some(final) {
    return if medal_for(final) is some(medal) { "{medal.label} won" } else { "No medal" }
  }

  next = next_medal(colony.points()) else return "Enough for gold"
  "{next.label} at {next.points}"
}

pub fn record(colony: Colony) -> Text {
  "{colony.at_sea().with_noun("medusa", "medusae")} went to sea, for {points(colony.points())}."
}

// Only a line that has reached day 144 has one.
pub fn verdict(colony: Colony) -> Text? {
  final = try final_points(colony)
  medal = medal_for(final)
    else return "No medal. Bronze takes {points(score.Medal.bronze.points)} by day 144."
  "{medal.label} medal, for {points(final)} by day 144."
}
