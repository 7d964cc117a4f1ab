// What one press of Frighten can be relied on to do. The status and the hints both ask here.
import ./hardship { worst_churn_strain }
import ./sea
import ../life/animal { Animal, ample_reserves, high_stress }

// This is long enough to take the calmest medusa from no stress to 70%.
pub const fright_ticks = 30

// Whether a fright that began on this tick would be sure to reverse it. That counts on no food, and
// on no strain but the fright's own.
pub fn would_reverse(animal: Animal, seed: Int, tick: Size) -> Bool {
  // In the first three years, 55% is always enough.
  spec is_tended = animal.stage == :medusa and not animal.is_at_sea
  claim if is_tended and animal.reserves >= 5500 and tick < 144 * 60 { result }

  if animal.stage != :medusa or animal.is_at_sea { return false }
  ticks = ticks_to_take_hold(animal)

  // The season may turn meanwhile.
  drain = max(drain_at(seed, tick), drain_at(seed, tick + ticks - 1))
  animal.reserves - ticks * (animal.genes.medusa_upkeep() + drain) >= ample_reserves
}

pub fn ticks_to_take_hold(animal: Animal) -> Int {
  max(1, (high_stress - animal.stress).ceil_div(worst_churn_strain - animal.genes.calming()))
}

fn drain_at(seed: Int, tick: Size) -> Int {
  sea.drain(sea.weather(seed, sea.season_at(tick)), tick)
}

// After a tick of fright, a medusa that had the promise still has 40%. If it hasn't reversed, it
// still has the promise too, and is nearer to its end.
pub proof fn promise_outlasts_a_tick(before: Animal, after: Animal, seed: Int, tick: Size) {
  require would_reverse(before, seed, tick)
    and after.genes == before.genes
    and not after.is_at_sea
    and tick < Size.largest()
  require after.stress >= min(before.stress + 260 - before.genes.calming(), 10_000)
  require after.reserves >= before.reserves - before.genes.medusa_upkeep() - drain_at(seed, tick)
  claim after.reserves >= 4000
  claim if after.stage == :medusa and after.stress < 7000 {
    ticks_to_take_hold(after) < ticks_to_take_hold(before) and would_reverse(after, seed, tick + 1)
  }

  ticks = ticks_to_take_hold(before)
  prove 1 <= ticks <= 29
  worst = max(drain_at(seed, tick), drain_at(seed, tick + ticks - 1))
  if after.stage == :medusa and after.stress < 7000 {
    left = ticks_to_take_hold(after)
    prove left < ticks
    worst_left = max(drain_at(seed, tick + 1), drain_at(seed, tick + left))

    // A fright is shorter than a season, so each of its ticks drains as its first or its last does.
    prove worst_left <= worst
    upkeep = before.genes.medusa_upkeep()
    prove left * (upkeep + worst_left) <= (ticks - 1) * (upkeep + worst)
  }
}
