// The state of the game, and how it goes from choosing a founder to keeping a line and letting it
// go.
import json { Json }
import storage
import widgets/dialog
import ./game/best_scores
import ./game/notices
import ./game/showcase
import ./life/founders { Founder, genes_of }
import ./life/units { ticks_per_day }
import ./tank/score { goal_ticks }
import ./tank/space { Vector }
import ./tank/tank { Tank }

// Only this module can change the vars below, so the files that do are parts of it.
part game/actions, game/clock, game/saving, game/tabs

// While the player is choosing a founder, the tank shows a colony that keeps itself.
pub type Phase = choosing | keeping | won | lost

pub var phase = Phase.choosing
pub var founder = Founder.rapallo
pub var tank = showcase.start(:rapallo)
pub var is_paused = false
pub var is_hurrying = false
pub var shows_guide = false

// The id of the animal whose life is on show.
pub var followed: Size = 0

// Whether this line beat its founder's best as it reached day 144.
pub var has_set_best = false

// How much of the next tick has gone by, from 0 to 1.
pub var lead = 0.0

// The founder that's picked is the one whose line is in the tank, however the line got there.
tested claim if @tank.colony.founder() is some(own) { own == @founder }

pub fn choose(chosen: Founder) {
  @founder = chosen
  @tank = showcase.start(chosen)
  @followed = 0
  @phase = :choosing
  @is_paused = false
  @is_hurrying = false
}

pub fn begin() {
  @tank = Tank(Random.below(1_000_000), genes_of(@founder))
  @lead = 0.0
  @followed = 0
  @has_set_best = false
  @phase = :keeping
  save()
}

fn phase_of(kept: Tank) -> Phase {
  if kept.colony.living() == 0 {
    :lost
  } else if kept.tick() == goal_ticks {
    :won
  } else {
    :keeping
  }
}

pub fn keep_going() {
  if @phase != :won { return }
  @phase = :keeping
  save()
}

pub action start_over() {
  skip if running

  detail = "This colony and its biographies will be lost."
  if await dialog.confirm(
    "Start a new lineage?",
    detail: detail,
    accept: "Let it go",
    is_destructive: true,
  ) {
    erase_line()
    choose(@founder)
  }
}

pub fn open_guide() { @shows_guide = true }

pub fn close_guide() { @shows_guide = false }
