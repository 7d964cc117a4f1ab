import random { Rng }
import ./genes { Gift }

const middling = Genes { hue: 190, tentacles: 16, speed: 2, thrift: 2, calm: 2 }

// With these genes, a medusa burns 14 and sheds 10 of its stress on each tick.
fn medusa() -> Animal {
  var animal = Animal.larva(middling)
  while animal.stage != :medusa { animal.pass_tick(Conditions { food: full }, has_room: false) }
  animal
}

// A full, calm medusa, after one tick that leaves it with just these levels.
pub fn medusa_brought_to(reserves: Level, stress: Level) -> Animal {
  var animal = medusa()
  animal.pass_tick(Conditions { drain: full - 14 - reserves, strain: stress + 10, worry: :heat })
  expect animal.reserves == reserves and animal.stress == stress
  animal
}

test "a reversal needs both high stress and enough reserves" {
  expect medusa_brought_to(4000, 7000).stage == :shrinking
  expect medusa_brought_to(3999, 7000).stage == :medusa
  expect medusa_brought_to(4000, 6999).stage == :medusa
}

test "a meal lets a stressed, thin medusa reverse, and it remembers why" {
  var animal = medusa_brought_to(2000, 9000)
  animal.pass_tick(Conditions { food: 2500 })
  expect animal.stage == :shrinking
  expect animal.chapters.last()?.worry == some(:heat)
}

test "the leanest reversal finishes in the worst sea, and adds to the animal's age" {
  var animal = medusa_brought_to(4000, 7000)
  age_before = animal.age
  for _ in 0..150 {
    expect animal.returns() == 0
    animal.pass_tick(Conditions { drain: full, strain: full })
  }

  expect animal.stage == :polyp and animal.reserves == 1000
  expect animal.returns() == 1 and animal.age == age_before + 150
}

test "an animal with no reserves is dead, and food doesn't bring it back" {
  var animal = medusa_brought_to(0, 9000)
  age_at_death = animal.age
  animal.pass_tick(Conditions { food: full })
  expect not animal.is_alive() and animal.age == age_at_death
}

// An animal at the start of this stage, which has been fed to about 50%.
pub fn grown_to(stage: Stage, genes: Genes = middling) -> Animal {
  var animal = Animal.larva(genes)
  while animal.stage != stage {
    strain: Level = if animal.stage == :medusa { full } else { 0 }
    animal.pass_tick(Conditions { food: max(0, 5000 - animal.reserves), strain }, has_room: false)
  }

  animal
}

// What a tick with 300 of food, 100 of drain and 500 of strain adds to its reserves and its stress.
fn effect_on(stage: Stage, thrift: Gift, calm: Gift) -> (Int, Int) {
  before = grown_to(stage, genes: Genes { ..middling, thrift, calm })
  var after = copy before
  after.pass_tick(Conditions { food: 300, drain: 100, strain: 500 })
  (after.reserves - before.reserves, after.stress - before.stress)
}

test effect_on {
  :larva, 1, 3     => (-2, 0)
  :polyp, 1, 3     => (198, 0)
  :ephyra, 1, 3    => (191, 487)
  :ephyra, 3, 1    => (193, 493)
  :medusa, 1, 3    => (184, 487)
  :medusa, 3, 1    => (188, 493)
  :shrinking, 1, 3 => (-20, 0)
  :blob, 1, 3      => (-20, -150)
}

test "a larva settles after 90 ticks and an ephyra grows up after 120, however frightened" {
  (stage, ticks) = each((Stage.larva, 90), (Stage.ephyra, 120))
  var animal = grown_to(stage)
  for _ in 0..ticks {
    expect animal.stage == stage
    animal.pass_tick(Conditions { food: 100, strain: full })
  }

  expect animal.stage != stage
}

test "an ephyra that starves on the tick that it would have grown up dies an ephyra" {
  var animal = grown_to(:ephyra)
  for _ in 0..119 { animal.pass_tick(Conditions {}) }
  animal.pass_tick(Conditions { drain: full })
  expect not animal.is_alive() and animal.stage == :ephyra
}

// A medusa of any age and with any levels, in a colony that's `now` ticks old. It's the founder, or
// else the founder's bud.
pub fn drawn_medusa(edit rng: Rng, genes: Genes, now: Size, is_founder: Bool) -> Animal {
  grown = grown_to(:medusa, genes: genes)
  stage_age = rng.below(min(1500, now - grown.age))
  Animal {
    ..grown,
    parent: if is_founder { none } else { some(0) },
    born: now - grown.age - stage_age,
    age: grown.age + stage_age,
    stage_age,
    // Many are near the 40% that a reversal needs.
    reserves: if rng.chance(0.5) { 3900 + rng.below(1700) } else { 1 + rng.below(full) },
    stress: if rng.chance(0.5) { 0 } else { rng.below(high_stress) },
  }
}

// A calm medusa that has returned to youth this often, and has just these reserves.
pub fn returned_medusa(returns: Int, reserves: Level, genes: Genes = middling) -> Animal {
  var animal = Animal.larva(genes)
  while animal.stage != :medusa or animal.returns() < returns {
    strain: Level = if animal.stage == :medusa { full } else { 0 }
    animal.pass_tick(Conditions { food: full, strain }, has_room: false)
  }

  Animal { ..animal, reserves }
}

// The same medusa, grown older. It's the founder, or else the founder's bud.
pub fn born_at(medusa: Animal, born: Size, now: Size) -> Animal {
  Animal {
    ..medusa,
    parent: if born == 0 { none } else { some(0) },
    born,
    age: now - born,
    stage_age: medusa.stage_age + now - born - medusa.age,
  }
}

// The same animal, in a colony that's `now` ticks old.
pub fn living_at(animal: Animal, now: Size) -> Animal {
  Animal { ..animal, born: now - animal.age }
}

fn is_fit(returns: Int, reserves: Level) -> Bool {
  returned_medusa(returns, reserves).is_fit_for_sea()
}

test is_fit {
  1, 6000   => true
  1, 5999   => false
  0, 10_000 => false
  3, 10_000 => true
}

test "nothing changes an animal that's at sea, which is neither living nor dead" {
  var animal = returned_medusa(1, 6000)
  animal.go_to_sea()
  as_it_left = copy animal
  animal.pass_tick(each(Conditions { food: full }, Conditions { drain: full, strain: full }))
  expect animal == as_it_left and animal.fate() == :at_sea
  expect not animal.is_alive() and not animal.is_fit_for_sea()
}
