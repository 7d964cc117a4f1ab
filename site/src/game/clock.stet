// When time passes, how fast, and what the page does on each tick.
part of game

const tick_milliseconds = 40.0
const hurry_factor = 3.0

// A hidden tab gets no frames, and the colony shouldn't starve meanwhile.
const longest_frame_milliseconds = 250.0

live is_interrupted = @is_paused or @shows_guide or start_over.running
live is_running = @phase == :choosing or (@phase == :keeping and not @is_interrupted)

pub fn toggle_pause() {
  if @phase != :keeping { return }
  @is_paused = not @is_paused
  save()
}

pub fn toggle_hurry() {
  if @phase == :keeping { @is_hurrying = not @is_hurrying }
}

task keep_time {
  run while @is_running

  var last_frame = await Window.next_frame()
  loop {
    now = await Window.next_frame()
    elapsed = min(now - last_frame, longest_frame_milliseconds)
    last_frame = now
    due = @lead + elapsed / tick_milliseconds * if @is_hurrying { hurry_factor } else { 1.0 }
    @lead = due - due.floor()
    for _ in 0..due.floor().to_int_clamped() { pass_tick() }
  }
}

fn pass_tick() {
  match @phase {
    :choosing => showcase.pass_tick(edit @tank, @founder)
    :keeping => {
      @tank.pass_tick()
      notices.announce_death(@tank, @followed)
      has_any_left = notices.announce_departures(@tank)
      @phase = phase_of(@tank)
      if @phase == :won { @has_set_best = best_scores.record(@tank.colony) }

      // A reload mustn't bring back one that has gone to sea.
      if @phase != :keeping or has_any_left or @tank.tick() % ticks_per_day == 0 { save() }
    }
    :won | :lost => {}
  }
}
