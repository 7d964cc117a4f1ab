import random { Rng }
import ./animal { born_at, drawn_medusa, living_at, returned_medusa }
import ./units { Level }

const unusual = Genes { hue: 7, tentacles: 9, speed: 3, thrift: 1, calm: 2 }
const plenty = Conditions { food: 200 }

fn Colony.spend(edit self, ticks: Int, conditions: Conditions) {
  for _ in 0..ticks { @pass_tick(List.filled(@animals.size, conditions)) }
}

// It settles on tick 90 with 3820, passes 4000 on tick 91, and then ripens a bud every 60 ticks.
test "a well-fed polyp buds twice, and then swims off itself" {
  var colony = Colony(unusual)
  colony.spend(280, plenty)
  expect colony.animals.map(animal => (animal.parent, animal.born, animal.stage))
    == [(none, 0, :ephyra), (some(0), 150, :medusa), (some(0), 210, :ephyra)]
  expect colony.animals.all(animal => animal.genes == unusual)
}

test "a polyp doesn't bud while it's thin, or while the sea is unfit for swimmers" {
  var colony = Colony(unusual)
  colony.spend(600, each(Conditions {}, Conditions { food: 200, is_fit_for_swimmers: false }))
  expect colony.animals.map(animal => animal.stage) == [:polyp]
}

test "a colony fills the tank and no more, and its members go on looping" {
  var colony = Colony(unusual)
  for _ in 0..3000 {
    colony.spend(1, Conditions { food: 200, strain: 200 })
    expect colony.living() <= 16
  }

  expect colony.living() == 16
  expect colony.animals.all(animal => animal.returns() >= 3)
}

const hard_season = Conditions { food: 200, is_fit_for_swimmers: false }

test "a polyp that's ready to swim off as the season turns waits for a mild one" {
  var colony = Colony(unusual)
  colony.spend(270, plenty)
  expect (colony.animals[0].buds, colony.animals[0].ripeness) == (2, 60)
  colony.spend(100, hard_season)
  expect colony.animals[0].stage == :polyp
  colony.spend(1, plenty)
  expect colony.animals[0].stage == :ephyra
}

test "a bud that ripened in a full tank waits out a hard season, though a death has made room" {
  var colony = Colony(unusual)
  while colony.living() < 16 or colony.animals[0].ripeness != 59 {
    colony.spend(1, Conditions { food: 200, strain: 200 })
  }

  // On the last mild tick, the founder's bud ripens and a swimmer starves.
  swimmer = colony.animals.find_where(it => it.stage.is_swimmer()) else panic("some are swimming")
  var last_mild = List.filled(16, plenty)
  last_mild[swimmer] = Conditions { drain: 10_000 }
  colony.pass_tick(last_mild)
  expect colony.living() == 15 and colony.animals[0].ripeness == 60

  colony.spend(100, hard_season)
  expect colony.animals.size == 16
  colony.spend(1, plenty)
  expect colony.animals[16..].map(bud => bud.parent) == [some(0)]
}

test "each animal meets its own conditions" {
  var colony = Colony(unusual)
  colony.spend(400, plenty)
  colony.pass_tick([
    Conditions { drain: 1000 },
    Conditions { strain: 8000 },
    Conditions { drain: 10_000 },
  ])
  expect colony.animals.map(it => (it.stage, it.reserves, it.stress))
    == [(:medusa, 8984, 0), (:shrinking, 9984, 7990), (:medusa, 0, 0)]
}

test "a half-grown bud stops growing in a hard season, and goes on from there afterward" {
  var colony = Colony(unusual)
  colony.spend(120, plenty)
  colony.spend(100, hard_season)
  colony.spend(40, plenty)
  expect colony.animals.map(animal => animal.born) == [0, 250]
}

// From one medusa to a tankful.
pub fn drawn_colony(edit rng: Rng, genes: Genes, age: Size) -> Colony {
  size = 1 + rng.below(capacity)
  Colony { animals: List.filled_by(size, id => drawn_medusa(edit rng, genes, age, id == 0)), age }
}

test "one that goes to sea scores its returns, and a bud takes its room" {
  var colony = Colony(unusual)
  colony.spend(3000, Conditions { food: 200, strain: 200 })
  while not colony.animals[0].is_fit_for_sea() { colony.spend(1, plenty) }
  expect (colony.living(), colony.at_sea(), colony.points()) == (16, 0, 0)

  returns = colony.returns()
  colony.send_to_sea(0)
  expect (colony.living(), colony.at_sea(), colony.returns()) == (15, 1, returns)
  colony.spend(600, Conditions { food: 200, strain: 200 })
  expect (colony.living(), colony.animals.size) == (16, 17)
  expect colony.points() == colony.animals[0].returns() and colony.points() >= 3
}

// Medusae with these returns and reserves, each 100 ticks younger than the one before.
pub fn returned_colony(medusae: [(Int, Level)], genes: Genes, age: Size) -> Colony {
  animals = List.filled_by(medusae.size, id => {
    born_at(returned_medusa(medusae[id].0, medusae[id].1, genes: genes), 100 * id, age)
  })

  Colony { animals, age }
}

pub fn colony_of_one(animal: Animal, age: Size) -> Colony {
  Colony { animals: [living_at(animal, age)], age }
}

test "a colony knows its founder by its genes" {
  for founder in Founder.all { expect Colony(genes_of(founder)).founder() == founder }
  expect Colony(unusual).founder() is none
}
