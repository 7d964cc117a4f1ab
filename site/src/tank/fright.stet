// What one press of Frighten can be relied on to do. The status and the hints both ask here.
import ./hardship { worst_churn_strain }
import ./sea
import ../life/animal { Animal, ample_reserves, high_stress }

// This is long enough to take the calmest medusa from no stress to 70%.
pub const fright_ticks = 30

// Whether a fright that began on this tick would be sure to reverse it. That counts on no food, and
// on no strain but the fright's own.
pub fn would_reverse(animal: Animal, seed: Int, tick: Size) -> Bool {
  // In the first three years, 55% is always enough.
  claim if animal.stage == :medusa and animal.reserves >= 5500 and tick < 144 * 60 { result }

  if animal.stage != :medusa { return false }
  ticks = ticks_to_take_hold(animal)

  // The season may turn meanwhile.
  drain = max(drain_at(seed, tick), drain_at(seed, tick + ticks - 1))
  animal.reserves - ticks * (animal.genes.medusa_upkeep() + drain) >= ample_reserves
}

fn ticks_to_take_hold(animal: Animal) -> Int {
  max(1, (high_stress - animal.stress).ceil_div(worst_churn_strain - animal.genes.calming()))
}

fn drain_at(seed: Int, tick: Size) -> Int {
  sea.drain(sea.weather(seed, sea.season_at(tick)), tick)
}
