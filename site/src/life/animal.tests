const middling = Genes { hue: 190, tentacles: 16, speed: 2, thrift: 2, calm: 2 }

// With these genes, a medusa burns 14 and sheds 10 of its stress on each tick.
fn medusa() -> Animal {
  var animal = Animal.larva(middling)
  while animal.stage != :medusa { animal.pass_tick(Conditions { food: full }, has_room: false) }
  animal
}

// A full, calm medusa, after one tick that leaves it with just these levels.
fn medusa_brought_to(reserves: Level, stress: Level) -> Animal {
  var animal = medusa()
  animal.pass_tick(Conditions { drain: full - 14 - reserves, strain: stress + 10, worry: :heat })
  expect animal.reserves == reserves and animal.stress == stress
  animal
}

test "a reversal needs both high stress and enough reserves" {
  expect medusa_brought_to(4000, 7000).stage == :shrinking
  expect medusa_brought_to(3999, 7000).stage == :medusa
  expect medusa_brought_to(4000, 6999).stage == :medusa
}

test "a meal lets a stressed, thin medusa reverse, and it remembers why" {
  var animal = medusa_brought_to(2000, 9000)
  animal.pass_tick(Conditions { food: 2500 })
  expect animal.stage == :shrinking
  expect animal.chapters.last()?.worry == some(:heat)
}

test "the leanest reversal finishes in the worst sea, and adds to the animal's age" {
  var animal = medusa_brought_to(4000, 7000)
  age_before = animal.age
  for _ in 0..150 {
    expect animal.returns() == 0
    animal.pass_tick(Conditions { drain: full, strain: full })
  }

  expect animal.stage == :polyp and animal.reserves == 1000
  expect animal.returns() == 1 and animal.age == age_before + 150
}

test "an animal with no reserves is dead, and food doesn't bring it back" {
  var animal = medusa_brought_to(0, 9000)
  age_at_death = animal.age
  animal.pass_tick(Conditions { food: full })
  expect not animal.is_alive() and animal.age == age_at_death
}
