import ../life/founders { genes_of }

test "a well-fed medusa reverses for the reason that its season gives, or else from old age" {
  (weather, reason) = each(
    (Weather.heatwave, Worry.heat),
    (Weather.storm, Worry.storm),
    (Weather.freeze, Worry.cold),
    (Weather.famine, Worry.old_age),
  )
  around = Surroundings { weather, tick: 0, place: Vector(480.0, 200.0) }
  var subject = Animal.larva(genes_of(:bocas))
  while subject.stage != :medusa { subject.pass_tick(Conditions { food: 100 }, has_room: false) }
  while subject.stage == :medusa and subject.stage_age < 30 * ticks_per_day {
    subject.pass_tick(conditions(subject, around, 100))
  }

  expect subject.stage == :shrinking and subject.worry == reason
}
