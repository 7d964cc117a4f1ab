// How a tab catches up with the save, as it opens and whenever another tab has saved.
part of game

// No tab holds on to a lineage that has been let go or replaced, or goes on asking about it.
tested claim if @saved.found is some(latest) and (@phase != :choosing or start_over.running) {
  latest.tank?.seed == @tank.seed
}

task restore_on_load { restore() }

fn restore() {
  // If the save is missing or damaged, this tab may have the only copy of its colony.
  latest = @saved.found else return

  // A yes to letting one lineage go mustn't erase another.
  if latest.tank?.seed != @tank.seed { start_over.stop() }
  @tank = latest.tank else {
    choose(latest.last_founder else @founder)
    return
  }

  @founder = @tank.colony.founder() else @founder
  @followed = min(latest.followed, @tank.colony.animals.size - 1)
  @has_set_best = latest.has_set_best
  @phase = phase_of(@tank)
  @is_paused = @phase == :keeping
}
