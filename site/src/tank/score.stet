// What a line's points have earned when its three years are up.
import ./sea
import ../life/animal { Animal }
import ../life/colony { Colony }
import ../life/laws { is_living, returns_of }

pub const goal_ticks = 3 * sea.year_ticks

pub table Medal | label: Str | points: Int {
  bronze        | "Bronze"   | 5
  silver        | "Silver"   | 12
  gold          | "Gold"     | 20
}

pub fn medal_for(points: Int) -> Medal? {
  claim match result {
    none => points < 5
    some(:bronze) => 5 <= points < 12
    some(:silver) => 12 <= points < 20
    some(:gold) => points >= 20
  }

  Medal.all.last_where(medal => points >= medal.points)
}

pub fn next_medal(points: Int) -> Medal? { Medal.all.first_where(medal => points < medal.points) }

// The points that the line had as it reached day 144, if it has. Medals and bests go by these.
pub fn final_points(colony: Colony) -> Int? {
  // A line gets nothing before that day, or if it has died out by then.
  claim (result is not none) == colony.animals.any(animal => {
    animal.born + animal.age > 8640 or (animal.born + animal.age == 8640 and is_living(animal))
  })

  // Nobody who leaves later counts.
  claim if result is some(points) {
    points == colony.animals.sum(animal => {
      if animal.is_at_sea and animal.born + animal.age <= 8640 { returns_of(animal) } else { 0 }
    })
  }

  if not colony.animals.any(has_seen_goal) { return none }
  colony.animals.sum(animal => if has_left_in_time(animal) { animal.returns() } else { 0 })
}

fn has_seen_goal(animal: Animal) -> Bool {
  animal.last_tick() > goal_ticks or (animal.last_tick() == goal_ticks and animal.is_alive())
}

fn has_left_in_time(animal: Animal) -> Bool {
  animal.is_at_sea and animal.last_tick() <= goal_ticks
}
