// The state of the game, and all that a player can do to it.
import ./life/founders { genes_of }
import ./tank/advice
import ./tank/tank { Tank }
import ./life/units { ticks_per_day }

const tick_milliseconds = 40.0

// A hidden tab gets no frames, and the colony shouldn't starve meanwhile.
const longest_frame_milliseconds = 250.0

pub var tank = Tank(1, genes_of(:rapallo))

// How much of the next tick has gone by, from 0 to 1.
pub var lead = 0.0

task keep_time {
  var last_frame = await Window.next_frame()
  loop {
    now = await Window.next_frame()
    @lead += min(now - last_frame, longest_frame_milliseconds) / tick_milliseconds
    last_frame = now
    while @lead >= 1.0 {
      @lead -= 1.0
      @tank.pass_tick()
      if @tank.tick() % ticks_per_day == 0 { advice.follow(edit @tank) }
    }
  }
}
