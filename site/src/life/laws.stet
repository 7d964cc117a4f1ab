// The rules of life, as the claims of an animal, a colony and a tank all state them. They judge the
// code, so they have numbers of their own, and call none of its helpers.
import ./animal { Animal }
import ./colony { Colony }
import ./stage { may_follow }

// It's the same animal, no younger, and every chapter that it had is still there, unchanged.
pub spec fn keeps_its_past(before: Animal, after: Animal) -> Bool {
  (after.genes, after.parent, after.born) == (before.genes, before.parent, before.born)
    and after.age >= before.age
    and after.chapters.size >= before.chapters.size
    and every i in 0..before.chapters.size { after.chapters[i] == before.chapters[i] }
}

// A new stage is the next in the order, and its chapter says how the animal really was.
spec fn follows_the_order(before: Animal, after: Animal) -> Bool {
  if after.stage == before.stage { return after.chapters.size == before.chapters.size }
  newest = after.chapters[after.chapters.size - 1]
  may_follow(before.stage, after.stage)
    and after.chapters.size == before.chapters.size + 1
    and (newest.age, newest.reserves, newest.stress, newest.worry)
      == (after.age, after.reserves, after.stress, after.worry)
}

// A medusa reverses exactly when its levels allow. After that, nothing can kill it or stall it: it
// shrinks for 90 ticks and is a blob for 60, which costs it 30% in all.
spec fn reverses_by_the_rule(before: Animal, after: Animal) -> Bool {
  match before.stage {
    :medusa => (after.stage == :shrinking) == (after.stress >= 7000 and after.reserves >= 4000)
    :shrinking => goes_on_reversing(before, after, 90)
    :blob => goes_on_reversing(before, after, 60)
    :larva | :polyp | :ephyra => true
  }
}

spec fn goes_on_reversing(before: Animal, after: Animal, stage_ticks: Int) -> Bool {
  after.reserves == before.reserves - 20
    and after.reserves >= 1000
    and (after.stage != before.stage) == (before.stage_age + 1 == stage_ticks)
}

// The living are a tick older, by all those rules, and the dead stay as they were.
pub spec fn is_lawful_tick(before: Animal, after: Animal) -> Bool {
  if before.reserves == 0 { return identical(after, before) }
  after.age == before.age + 1
    and keeps_its_past(before, after)
    and follows_the_order(before, after)
    and reverses_by_the_rule(before, after)
}

// Nobody is dropped from the colony, or left out of the tick.
pub spec fn all_live_lawfully(before: Colony, after: Colony) -> Bool {
  after.age == before.age + 1
    and after.animals.size >= before.animals.size
    and every id in 0..before.animals.size { is_lawful_tick(before.animals[id], after.animals[id]) }
}
