// The rules of life, as the claims of an animal, a colony and a tank all state them. They judge the
// code, so they have numbers of their own, and call none of its helpers.
import ./animal { Animal, Conditions }
import ./colony { Colony }
import ./stage { may_follow }

// It's neither dead nor at sea.
pub spec fn is_living(animal: Animal) -> Bool { animal.reserves > 0 and not animal.is_at_sea }

// Each time that it has been a blob and moved on is a return to youth.
pub spec fn returns_of(animal: Animal) -> Int {
  animal.chapters.count(chapter => chapter.stage == :blob)
    - if animal.stage == :blob { 1 } else { 0 }
}

// It's the same animal, no younger, and every chapter that it had is still there, unchanged. Once
// it's at sea, nothing about it changes.
pub spec fn keeps_its_past(before: Animal, after: Animal) -> Bool {
  if before.is_at_sea { return identical(after, before) }
  (after.genes, after.parent, after.born) == (before.genes, before.parent, before.born)
    and after.age >= before.age
    and after.chapters.size >= before.chapters.size
    and every i in 0..before.chapters.size { after.chapters[i] == before.chapters[i] }
}

// A new stage is the next in the order, and its chapter says how the animal really was.
spec fn follows_the_order(before: Animal, after: Animal) -> Bool {
  if after.stage == before.stage { return after.chapters.size == before.chapters.size }
  newest = after.chapters[after.chapters.size - 1]
  may_follow(before.stage, after.stage)
    and after.chapters.size == before.chapters.size + 1
    and (newest.age, newest.reserves, newest.stress, newest.worry)
      == (after.age, after.reserves, after.stress, after.worry)
}

// A medusa reverses exactly when its levels allow. After that, nothing can kill it or stall it: it
// shrinks for 90 ticks and is a blob for 60, which costs it 30% in all.
spec fn reverses_by_the_rule(before: Animal, after: Animal) -> Bool {
  match before.stage {
    :medusa => (after.stage == :shrinking) == (after.stress >= 7000 and after.reserves >= 4000)
    :shrinking => goes_on_reversing(before, after, 90)
    :blob => goes_on_reversing(before, after, 60)
    :larva | :polyp | :ephyra => true
  }
}

spec fn goes_on_reversing(before: Animal, after: Animal, stage_ticks: Int) -> Bool {
  after.reserves == before.reserves - 20
    and after.reserves >= 1000
    and (after.stage != before.stage) == (before.stage_age + 1 == stage_ticks)
}

// The living are a tick older, by all those rules, and the dead and those at sea stay as they were.
pub spec fn is_lawful_tick(before: Animal, after: Animal) -> Bool {
  if not is_living(before) { return identical(after, before) }
  after.age == before.age + 1
    and keeps_its_past(before, after)
    and follows_the_order(before, after)
    and reverses_by_the_rule(before, after)
}

// Nobody is dropped from the colony, or left out of the tick.
pub spec fn all_live_lawfully(before: Colony, after: Colony) -> Bool {
  after.age == before.age + 1
    and after.animals.size >= before.animals.size
    and every id in 0..before.animals.size { is_lawful_tick(before.animals[id], after.animals[id]) }
}

// Nobody has gone to sea meanwhile.
pub spec fn all_stay(before: Colony, after: Colony) -> Bool {
  require after.animals.size >= before.animals.size

  every id in 0..after.animals.size {
    after.animals[id].is_at_sea == (id < before.animals.size and before.animals[id].is_at_sea)
  }
}

// A bud is a newborn copy of a polyp that had at least 40% to share, and that's still a living
// polyp.
pub spec fn is_lawful_bud(bud: Animal, parent_before: Animal, parent_after: Animal) -> Bool {
  (parent_before.stage, parent_after.stage) == (:polyp, :polyp)
    and (bud.genes, bud.stage, bud.age, bud.reserves) == (parent_before.genes, :ephyra, 0, 2500)
    and parent_after.reserves + bud.reserves >= 4000
}

// Every newcomer is a bud of an animal that was already there.
pub spec fn all_bud_lawfully(before: Colony, after: Colony) -> Bool {
  require after.animals.size >= before.animals.size

  every bud in after.animals[before.animals.size..] {
    bud.parent is some(id)
      and id < before.animals.size
      and is_lawful_bud(bud, before.animals[id], after.animals[id])
  }
}

// All the reserves that these buds got from one parent.
pub spec fn given_by(id: Size, buds: [Animal]) -> Int {
  buds.sum(bud => if bud.parent == some(id) { bud.reserves } else { 0 })
}

// What a polyp has left and what it gave away add up to what it would have had without budding.
// `gain` is its food, less its drain.
pub spec fn is_accounted_for(before: Animal, after: Animal, gain: Int, given: Int) -> Bool {
  if before.stage != :polyp or before.reserves == 0 { return given == 0 }
  after.reserves + given == max(0, min(before.reserves + gain - 2, 10_000))
}

pub spec fn all_accounted_for(before: Colony, after: Colony, conditions: [Conditions]) -> Bool {
  require conditions.size == before.animals.size <= after.animals.size

  buds = after.animals[before.animals.size..]
  every id in 0..before.animals.size {
    gain = conditions[id].food - conditions[id].drain
    is_accounted_for(before.animals[id], after.animals[id], gain, given_by(id, buds))
  }
}

// Nothing comes from nowhere: stress rises by no more than the strain, and reserves by no more than
// the food. Apart from a polyp's bud, they only go to the drain and an upkeep of 0.2% at most.
pub spec fn is_explained_by(conditions: Conditions, before: Animal, after: Animal) -> Bool {
  after.stress <= before.stress + conditions.strain
    and after.reserves <= before.reserves + conditions.food
    and if before.stage != :polyp { after.reserves >= before.reserves - conditions.drain - 20 }
    and if before.stage == :medusa and is_living(before) { bears_it_all(conditions, before, after) }
}

// A medusa takes all of the strain but what its calm sheds, and burns no more than its thrift
// allows.
spec fn bears_it_all(conditions: Conditions, before: Animal, after: Animal) -> Bool {
  after.stress >= min(before.stress + conditions.strain - (4 + 3 * before.genes.calm), 10_000)
    and after.reserves >= before.reserves - conditions.drain - (18 - 2 * before.genes.thrift)
}

pub spec fn all_explained_by(conditions: [Conditions], before: Colony, after: Colony) -> Bool {
  require conditions.size == before.animals.size <= after.animals.size

  every id in 0..before.animals.size {
    is_explained_by(conditions[id], before.animals[id], after.animals[id])
  }
}

// The keeper can see trouble coming. Stress climbs by 5% a tick at most, and nobody dies with more
// than 1.2% in reserve, however old.
pub spec fn gives_warning(before: Animal, after: Animal) -> Bool {
  after.stress <= before.stress + 500 and if before.reserves > 120 { after.reserves > 0 }
}

// A polyp that's told to swim off has no more buds, and goes on the first mild tick that it lives
// through. Any other goes only when it's ripe, and has either had two buds or no room for one.
pub spec fn swims_off_lawfully(
  id: Size,
  before: Colony,
  after: Colony,
  is_told: Bool,
  is_mild: Bool,
) -> Bool {
  require id < before.animals.size <= after.animals.size

  buds = after.animals[before.animals.size..]
  is_full = before.animals.count(animal => is_living(animal)) + buds.size >= 16
  leaves_the_floor_lawfully(before.animals[id], after.animals[id], is_told, is_mild, is_full)
    and if is_told {
      every bud in buds { bud.parent != some(id) }
    }
}

pub spec fn leaves_the_floor_lawfully(
  before: Animal,
  after: Animal,
  is_told: Bool,
  is_mild: Bool,
  is_full: Bool,
) -> Bool {
  if before.stage != :polyp or not is_living(before) { return true }
  has_its_chance = is_mild and after.reserves > 0
  is_ripe = before.ripeness >= 60
  if after.stage == :polyp {
    not (has_its_chance and (is_told or (is_ripe and before.buds >= 2)))
  } else {
    has_its_chance and (is_told or (is_ripe and (before.buds >= 2 or is_full)))
  }
}

pub spec fn all_swim_off_lawfully(conditions: [Conditions], before: Colony, after: Colony) -> Bool {
  require conditions.size == before.animals.size <= after.animals.size

  every id in 0..before.animals.size {
    it = conditions[id]
    swims_off_lawfully(id, before, after, it.is_told_to_swim, it.is_fit_for_swimmers)
  }
}

// Nobody is born, and every polyp stays on the floor.
pub spec fn polyps_wait(before: Colony, after: Colony) -> Bool {
  after.animals.size == before.animals.size and every id in 0..before.animals.size {
    if before.animals[id].stage == :polyp { after.animals[id].stage == :polyp }
  }
}
