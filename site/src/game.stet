// The state of the game, and all that a player can do to it.
import json { Json }
import storage
import widgets/dialog
import ./game/best_scores
import ./game/notices
import ./game/showcase
import ./life/founders { Founder, genes_of }
import ./life/units { ticks_per_day }
import ./tank/score { goal_ticks }
import ./tank/space { Vector }
import ./tank/tank { Tank }

const tick_milliseconds = 40.0
const hurry_factor = 3.0

// A hidden tab gets no frames, and the colony shouldn't starve meanwhile.
const longest_frame_milliseconds = 250.0

// While the player is choosing a founder, the tank shows a colony that keeps itself.
pub type Phase = choosing | keeping | won | lost

// The stamp makes each save differ from the last, or other tabs wouldn't hear of it.
data Saved {
  tank: Tank? = none,
  followed: Size = 0,
  stamp: Int = 0,
  has_set_best: Bool = false,
  // Once a line has been let go, this is all that's left of it, for tabs that never saw it.
  last_founder: Founder? = none,
}

Saved is Json

// When another tab saves, this one catches up and pauses, so only one of them is ever running.
live saved = storage.slot("colony", Saved {}, on.outside_change: restore())

pub var phase = Phase.choosing
pub var founder = Founder.rapallo
pub var tank = showcase.start(:rapallo)
pub var is_paused = false
pub var is_hurrying = false
pub var shows_guide = false

// The id of the animal whose life is on show.
pub var followed: Size = 0

// Whether this line beat its founder's best as it reached day 144.
pub var has_set_best = false

// How much of the next tick has gone by, from 0 to 1.
pub var lead = 0.0

pub live can_tend = @phase == :keeping and @tank.colony.animals[@followed].is_alive()
pub live can_frighten = @can_tend and @tank.colony.animals[@followed].stage.is_swimmer()
pub live can_tell_to_swim = @can_tend and @tank.is_living_polyp(@followed)
pub live next_to_follow = next_after(@followed, @tank.living_ids())

live is_interrupted = @is_paused or @shows_guide or start_over.running
live is_running = @phase == :choosing or (@phase == :keeping and not @is_interrupted)

// Releasing a larva replaces the save without asking, so it's only offered when there's no colony
// to lose.
tested claim if @phase == :choosing { @saved.value.tank is none }

// No tab holds on to a lineage that has been let go or replaced, or goes on asking about it.
tested claim if @saved.found is some(latest) and (@phase != :choosing or start_over.running) {
  latest.tank?.seed == @tank.seed
}

// A player can leave a paused game without losing anything.
tested claim if @is_paused and @saved.found is some(latest) { latest.tank == @tank }

// The founder that's picked is the one whose line is in the tank, however the line got there.
tested claim if @tank.colony.founder() is some(own) { own == @founder }

pub fn choose(chosen: Founder) {
  @founder = chosen
  @tank = showcase.start(chosen)
  @followed = 0
  @phase = :choosing
  @is_paused = false
  @is_hurrying = false
}

pub fn begin() {
  @tank = Tank(Random.below(1_000_000), genes_of(@founder))
  @lead = 0.0
  @followed = 0
  @has_set_best = false
  @phase = :keeping
  save()
}

fn save() {
  @saved.set(Saved {
    tank: @tank,
    followed: @followed,
    stamp: @saved.value.stamp +% 1,
    has_set_best: @has_set_best,
    last_founder: none,
  })
}

// A running game is saved as each day passes, but a paused one can't wait for that.
fn save_if_paused() {
  if @is_paused { save() }
}

task restore_on_load { restore() }

fn restore() {
  // If the save is missing or damaged, this tab may have the only copy of its colony.
  latest = @saved.found else return

  // A yes to letting one lineage go mustn't erase another.
  if latest.tank?.seed != @tank.seed { start_over.stop() }
  @tank = latest.tank else {
    choose(latest.last_founder else @founder)
    return
  }

  @founder = @tank.colony.founder() else @founder
  @followed = min(latest.followed, @tank.colony.animals.size - 1)
  @has_set_best = latest.has_set_best
  @phase = phase_of(@tank)
  @is_paused = @phase == :keeping
}

fn phase_of(kept: Tank) -> Phase {
  if kept.colony.living() == 0 {
    :lost
  } else if kept.tick() == goal_ticks {
    :won
  } else {
    :keeping
  }
}

pub fn keep_going() {
  if @phase != :won { return }
  @phase = :keeping
  save()
}

pub fn toggle_pause() {
  if @phase != :keeping { return }
  @is_paused = not @is_paused
  save()
}

pub fn toggle_hurry() {
  if @phase == :keeping { @is_hurrying = not @is_hurrying }
}

pub fn open_guide() { @shows_guide = true }

pub fn close_guide() { @shows_guide = false }

pub action start_over() {
  skip if running

  detail = "This colony and its biographies will be lost."
  if await dialog.confirm(
    "Start a new lineage?",
    detail: detail,
    accept: "Let it go",
    is_destructive: true,
  ) {
    @saved.set(Saved { stamp: @saved.value.stamp +% 1, last_founder: @founder })
    choose(@founder)
  }
}

pub fn follow(id: Size) {
  if id < @tank.colony.animals.size { @followed = id }
}

pub fn follow_next() {
  if @next_to_follow is some(id) { follow(id) }
}

fn next_after(current: Size, ids: [Size]) -> Size? {
  others = ids.filter(id => id != current)
  others.min_by(id => (id < current, id))
}

pub fn feed_followed() {
  if @can_tend { after_feeding(@tank.feed(@followed)) }
}

pub fn frighten_followed() {
  if not @can_frighten { return }
  @tank.stir_round(@followed)
  save_if_paused()
}

// This saves a running game too, since a reload mustn't lose the press.
pub fn tell_followed_to_swim() {
  if not @can_tell_to_swim { return }
  @tank.tell_to_swim(@followed)
  save()
}

// The same as one stroke from edge to edge of the tank, through the animal.
pub fn sweep_past_followed(direction: Vector) {
  if not @can_tend { return }
  center = @tank.center_of(@followed)
  span = direction * space.width
  _ = stroke((center - span).kept_in_water(0.0), (center + span).kept_in_water(0.0))
}

fn after_feeding(was_served: Bool) {
  if was_served { save_if_paused() } else { notices.announce_empty_pantry() }
}

// A tap on another animal follows it, and any other tap serves a meal.
pub fn tap(place: Vector, touched: Size?) {
  if @phase != :keeping { return }
  if touched is some(id) and id != @followed {
    follow(id)
  } else {
    after_feeding(@tank.serve_meal(place))
  }
}

// Returns the place that the stroke goes on from.
pub fn stroke(from: Vector, to: Vector) -> Vector {
  if @phase is :won | :lost { return to }
  reached = @tank.stroke(from, to)
  if reached != from { save_if_paused() }
  reached
}

task keep_time {
  run while @is_running

  var last_frame = await Window.next_frame()
  loop {
    now = await Window.next_frame()
    elapsed = min(now - last_frame, longest_frame_milliseconds)
    last_frame = now
    due = @lead + elapsed / tick_milliseconds * if @is_hurrying { hurry_factor } else { 1.0 }
    @lead = due - due.floor()
    for _ in 0..due.floor().to_int_clamped() { pass_tick() }
  }
}

fn pass_tick() {
  match @phase {
    :choosing => showcase.pass_tick(edit @tank, @founder)
    :keeping => {
      @tank.pass_tick()
      notices.announce_death(@tank, @followed)
      has_any_left = notices.announce_departures(@tank)
      @phase = phase_of(@tank)
      if @phase == :won { @has_set_best = best_scores.record(@tank.colony) }

      // A reload mustn't bring back one that has gone to sea.
      if @phase != :keeping or has_any_left or @tank.tick() % ticks_per_day == 0 { save() }
    }
    :won | :lost => {}
  }
}
