import ./body
import ../helpers/tanks { new_line_at }
import ../life/animal { grown_to, medusa_brought_to }
import ../life/founders { genes_of }
import ../life/stage { Stage }

test "a well-fed medusa reverses for the reason that its season gives, or else from old age" {
  (weather, reason) = each(
    (Weather.heatwave, Worry.heat),
    (Weather.storm, Worry.storm),
    (Weather.freeze, Worry.cold),
    (Weather.famine, Worry.old_age),
  )
  around = Surroundings { weather, tick: 0, place: Vector(480.0, 200.0) }
  var subject = Animal.larva(genes_of(:bocas))
  while subject.stage != :medusa { subject.pass_tick(Conditions { food: 100 }, has_room: false) }
  while subject.stage == :medusa and subject.stage_age < 30 * ticks_per_day {
    subject.pass_tick(conditions(subject, around, 100))
  }

  expect subject.stage == :shrinking and subject.worry == reason
}

// The strain and drain in still water, early in a year, and far from the slug.
fn toll(weather: Weather, year: Size, stage: Stage) -> (Int, Int) {
  around = Surroundings { weather, tick: 2880 * (year - 1), place: Vector(480.0, 200.0) }
  met = conditions(grown_to(stage), around, 0)
  (met.strain, met.drain)
}

test toll {
  :bloom, 3, :medusa    => (0, 0)
  :fair, 3, :medusa     => (0, 0)
  :slugs, 3, :medusa    => (0, 0)
  :heatwave, 1, :medusa => (58, 8)
  :heatwave, 3, :ephyra => (58, 14)
  :storm, 2, :medusa    => (46, 9)
  :freeze, 2, :medusa   => (38, 5)
  :famine, 1, :medusa   => (0, 6)
  :famine, 999, :medusa => (0, 100)
  :famine, 3, :polyp    => (0, 0)
}

// The strain on a medusa in a heatwave, and what it's put down to.
fn strain_in_heat(reserves: Level, churn: F64) -> (Int, Worry) {
  around = Surroundings { weather: :heatwave, tick: 0, place: Vector(480.0, 200.0), churn }
  met = conditions(medusa_brought_to(reserves, 0), around, 0)
  (met.strain, met.worry)
}

test strain_in_heat {
  1200, 0.0   => (58, :heat)
  1199, 0.0   => (128, :hunger)
  1200, 0.125 => (90, :heat)
  1199, 1.0   => (388, :stirring)
}

test "old age strains a medusa after twenty days, and never a polyp" {
  (stage, strain) = each((Stage.medusa, 32), (Stage.polyp, 0))
  around = Surroundings { weather: :famine, tick: 0, place: Vector(480.0, 200.0) }
  var subject = grown_to(stage)
  for _ in 0..=1200 {
    expect conditions(subject, around, 100).strain == 0
    subject.pass_tick(conditions(subject, around, 100))
  }

  expect subject.stage == stage and conditions(subject, around, 100).strain == strain
}

test "the slug takes about a quarter from a polyp on any perch, and nothing from a swimmer" {
  (polyp, medusa) = (grown_to(:polyp), grown_to(:medusa))
  place = body.perch_position(each(0..16))
  var lost = 0
  for tick in 0..720 {
    around = Surroundings { weather: :slugs, tick, place }
    lost += conditions(polyp, around, 0).drain
    expect conditions(medusa, around, 0).drain == 0
  }

  // It's within reach for 55 ticks or 56.
  expect lost is 2475 | 2520
}

test "the slug grazes only the polyps that it's passing, and only in its season" {
  tank = new_line_at(120)
  for (weather, x, drain) in [(Weather.slugs, 460.0, 45), (:slugs, 560.0, 0), (:fair, 460.0, 0)] {
    around = Surroundings { weather, tick: 360, place: Vector(x, 460.0) }
    expect conditions(tank.colony.animals[0], around, 0).drain == drain
  }
}
