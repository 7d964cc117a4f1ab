// One animal's life. Only this file can change an Animal, so its claims hold for the whole page.
import json { Json }
import ./genes { Genes }
import ./laws { is_lawful_tick, is_living, keeps_its_past, returns_of }
import ./stage { Stage, may_follow }
import ./units { Level, full }

pub const high_stress = 7000

// A medusa needs these reserves to reverse, and a polyp needs them to bud.
pub const ample_reserves = 4000

// A medusa needs these to go to sea.
pub const seagoing_reserves = 6000

pub const larva_ticks = 90
pub const ephyra_ticks = 120
pub const shrinking_ticks = 90
pub const blob_ticks = 60

// A reversal burns this much on every tick, whatever the sea is doing.
const reversal_burn = 20

// A polyp gives each bud this much of its reserves to start on.
const bud_share = 2500
pub const ripening_ticks = 60

// After this many buds, a polyp swims off itself.
pub const buds_per_childhood = 2

pub type Worry = heat | cold | storm | stirring | hunger | old_age
pub Worry is Json

// The lineage lists them in this order.
pub type Fate = living | at_sea | dead

// What the world does to an animal during one tick.
pub data Conditions {
  food: Level = 0,
  drain: Level = 0,
  strain: Level = 0,
  // The main source of the strain.
  worry: Worry = :stirring,
  // Polyps wait out the seasons that would kill a swimmer.
  is_fit_for_swimmers: Bool = true,
  // The keeper wants this polyp to swim off without the rest of its buds.
  is_told_to_swim: Bool = false,
}

// The start of a stage, and how the animal was at that moment.
pub data Chapter { stage: Stage, age: Size, reserves: Level, stress: Level, worry: Worry }
pub Chapter is Json

pub type Animal {
  pub readonly genes: Genes,
  // Its parent's place in the colony, which is none for the founder.
  pub readonly parent: Size?,
  // The colony's age when it was born.
  pub readonly born: Size,
  pub readonly stage: Stage,
  // Both ages are in ticks. This one is the total, and `stage_age` starts over at each stage.
  pub readonly age: Size = 0,
  pub readonly stage_age: Size = 0,
  pub readonly reserves: Level,
  pub readonly stress: Level = 0,
  pub readonly worry: Worry = :stirring,
  // How far a polyp's next bud has grown, and how many it has let go since it became a polyp.
  pub readonly ripeness: Size = 0,
  pub readonly buds: Size = 0,
  pub readonly chapters: List<Chapter>,
  pub readonly is_at_sea: Bool = false,
}
  // Its history follows the allowed order, at ever greater ages, and ends in its present stage.
  claim @chapters.size > 0
  claim @chapters[@chapters.size - 1].stage == @stage
  claim @chapters[@chapters.size - 1].age + @stage_age == @age
  claim every i in 1..@chapters.size {
    may_follow(@chapters[i - 1].stage, @chapters[i].stage)
      and @chapters[i - 1].age < @chapters[i].age
  }
  // Every reversal in that history began with high stress and enough reserves.
  claim every chapter in @chapters {
    if chapter.stage == :shrinking { chapter.stress >= 7000 and chapter.reserves >= 4000 }
  }
  // One that's under way can be paid for to its end, with a tenth of the reserves to spare.
  claim if @stage == :shrinking {
    @stage_age < shrinking_ticks
      and @reserves >= 1000 + reversal_burn * (shrinking_ticks + blob_ticks - @stage_age)
  }
  claim if @stage == :blob {
    @stage_age < blob_ticks and @reserves >= 1000 + reversal_burn * (blob_ticks - @stage_age)
  }
  // Only a medusa with 60% and a return to youth is ever at sea.
  claim if @is_at_sea {
    @stage == :medusa and @reserves >= 6000 and @chapters.any(chapter => chapter.stage == :blob)
  }
  // Nothing that happens to it can rewrite its history.
  claim every method { keeps_its_past(old self, self) }

pub Animal is Json

pub fn Animal.larva(genes: Genes) -> Animal { newborn(genes, :larva, 4000, none, 0) }

fn newborn(genes: Genes, stage: Stage, reserves: Level, parent: Size?, born: Size) -> Animal {
  proved require not stage.is_reversing()

  first = Chapter { stage, age: 0, reserves, stress: 0, worry: :stirring }
  Animal { genes, parent, born, stage, reserves, chapters: [first] }
}

// Whether it's living in the tank. One that isn't may be dead, or at sea.
pub fn Animal.is_alive(self) -> Bool { @reserves > 0 and not @is_at_sea }

pub fn Animal.fate(self) -> Fate {
  claim (result == :living) == is_living(self)
  claim (result == :at_sea) == @is_at_sea
  claim (result == :dead) == (@reserves == 0)

  if @is_at_sea { :at_sea } else if @reserves > 0 { :living } else { :dead }
}

// The tick on which its life in the tank ended. For one that's living, it's the present tick.
pub fn Animal.last_tick(self) -> Size { @born + @age }

pub fn Animal.is_stressed(self) -> Bool { @stress >= high_stress }

pub fn Animal.is_well_fed(self) -> Bool { @reserves >= ample_reserves }

// Whether a polyp that ripened now would swim off, and not bud.
pub fn Animal.is_done_budding(self, has_room: Bool) -> Bool {
  @buds >= buds_per_childhood or not has_room
}

// How many reversals it has finished.
pub fn Animal.returns(self) -> Int {
  claim result == returns_of(self)

  @chapters[..@chapters.size - 1].count(chapter => chapter.stage == :blob)
}

pub fn Animal.is_fit_for_sea(self) -> Bool {
  @is_alive() and @stage == :medusa and @reserves >= seagoing_reserves and @returns() > 0
}

// It's at sea, and that's all that has changed.
pub spec fn has_only_left(before: Animal, after: Animal) -> Bool {
  identical(after, Animal { ..before, is_at_sea: true })
}

pub fn Animal.go_to_sea(edit self) {
  proved require @is_fit_for_sea()
  claim has_only_left(old self, self)

  @is_at_sea = true
}

// A polyp that's told to swim, or has no room for its buds, swims off without them.
pub fn Animal.pass_tick(edit self, conditions: Conditions, has_room: Bool = true) {
  claim is_lawful_tick(old self, self) and @is_at_sea == old @is_at_sea

  if not @is_alive() { return }
  reserves = @reserves_after(conditions)
  stress = @stress_after(conditions)
  is_waiting = @stage == :polyp and not conditions.is_fit_for_swimmers
  is_cut_short = @stage == :polyp and conditions.is_told_to_swim
  moves_on =
    reserves > 0 and not is_waiting and (is_cut_short or @is_stage_over(reserves, stress, has_room))

  @age += 1
  @stage_age += 1
  @reserves = reserves
  @stress = stress
  if conditions.strain > 0 { @worry = conditions.worry }
  if @stage == :polyp and reserves >= ample_reserves and conditions.is_fit_for_swimmers {
    @ripeness += 1
  }

  if moves_on {
    @stage = @stage.next()
    @stage_age = 0
    @ripeness = 0
    @buds = 0
    @chapters.push(Chapter { stage: @stage, age: @age, reserves, stress, worry: @worry })
  }
}

// Lets go of a ripe bud, if this is a polyp that has one. `id` is this animal's place in the
// colony.
pub fn Animal.release_bud(edit self, id: Size, now: Size) -> Animal? {
  claim if result is some(bud) {
    @stage == :polyp
      and bud.genes == @genes
      and (bud.stage, bud.age, bud.parent, bud.born) == (:ephyra, 0, some(id), now)
  } else {
    identical(self, old self)
  }

  // Budding makes no reserves out of nothing, and never kills the parent.
  claim if result is some(bud) { bud.reserves + @reserves == old @reserves and @reserves > 0 }

  // It changes nothing else about the parent.
  claim identical(self, Animal {
    ..old self,
    reserves: @reserves,
    ripeness: @ripeness,
    buds: @buds,
  })

  if not @is_ripe() or @buds >= buds_per_childhood or @reserves < ample_reserves { return none }
  @reserves -= bud_share
  @ripeness = 0
  @buds += 1
  newborn(@genes, :ephyra, bud_share, id, now)
}

fn Animal.is_ripe(self) -> Bool { @stage == :polyp and @ripeness >= ripening_ticks }

fn Animal.reserves_after(self, conditions: Conditions) -> Level {
  gain: Int = conditions.food - conditions.drain
  change = match @stage {
    :larva => -2
    :polyp => gain - 2
    :ephyra => gain - (10 - @genes.thrift)
    :medusa => gain - @genes.medusa_upkeep()
    :shrinking | :blob => -reversal_burn
  }

  (@reserves + change).clamp(0, full)
}

fn Animal.stress_after(self, conditions: Conditions) -> Level {
  change = match @stage {
    :ephyra | :medusa => conditions.strain - @genes.calming()
    :shrinking => 0
    :larva | :polyp | :blob => -150
  }

  (@stress + change).clamp(0, full)
}

// Whether the stage ends with this tick, which leaves the animal with these reserves and stress.
fn Animal.is_stage_over(self, reserves: Level, stress: Level, has_room: Bool) -> Bool {
  ticks = @stage_age + 1
  match @stage {
    :larva => ticks >= larva_ticks
    :polyp => @is_ripe() and @is_done_budding(has_room)
    :ephyra => ticks >= ephyra_ticks
    :medusa => stress >= high_stress and reserves >= ample_reserves
    :shrinking => ticks >= shrinking_ticks
    :blob => ticks >= blob_ticks
  }
}
