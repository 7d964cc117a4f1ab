const unusual = Genes { hue: 7, tentacles: 9, speed: 3, thrift: 1, calm: 2 }
const plenty = Conditions { food: 200 }

fn Colony.spend(edit self, ticks: Int, conditions: Conditions) {
  for _ in 0..ticks { @pass_tick(List.filled(@animals.size, conditions)) }
}

// It settles on tick 90 with 3820, passes 4000 on tick 91, and then ripens a bud every 60 ticks.
test "a well-fed polyp buds twice, and then swims off itself" {
  var colony = Colony(unusual)
  colony.spend(280, plenty)
  expect colony.animals.map(animal => (animal.parent, animal.born, animal.stage))
    == [(none, 0, :ephyra), (some(0), 150, :medusa), (some(0), 210, :ephyra)]
  expect colony.animals.all(animal => animal.genes == unusual)
}

test "a polyp doesn't bud while it's thin, or while the sea is unfit for swimmers" {
  var colony = Colony(unusual)
  colony.spend(600, each(Conditions {}, Conditions { food: 200, is_fit_for_swimmers: false }))
  expect colony.animals.map(animal => animal.stage) == [:polyp]
}

test "a colony fills the tank and no more, and its members go on looping" {
  var colony = Colony(unusual)
  for _ in 0..3000 {
    colony.spend(1, Conditions { food: 200, strain: 200 })
    expect colony.living() <= 16
  }

  expect colony.living() == 16
  expect colony.animals.all(animal => animal.returns() >= 3)
}
