// What's kept in the browser, and when. tabs.stet reads it back.
part of game

data Saved {
  tank: Tank? = none,
  followed: Size = 0,
  stamp: Int = 0,
  has_set_best: Bool = false,
  // Once a line has been let go, this is all that's left of it, for tabs that never saw it.
  last_founder: Founder? = none,
}

Saved is Json

// When another tab saves, this one catches up and pauses, so only one of them is ever running.
live saved = storage.slot("colony", Saved {}, on.outside_change: restore())

// Releasing a larva replaces the save without asking, so it's only offered when there's no colony
// to lose.
tested claim if @phase == :choosing { @saved.value.tank is none }

// A player can leave a paused game without losing anything.
tested claim if @is_paused and @saved.found is some(latest) { latest.tank == @tank }

fn save() {
  write(Saved { tank: @tank, followed: @followed, has_set_best: @has_set_best, last_founder: none })
}

// A running game is saved as each day passes, but a paused one can't wait for that.
fn save_if_paused() {
  if @is_paused { save() }
}

fn erase_line() { write(Saved { last_founder: @founder }) }

// The stamp makes each save differ from the last, or other tabs wouldn't hear of it.
fn write(take latest: Saved) {
  latest.stamp = @saved.value.stamp +% 1
  @saved.set(latest)
}
