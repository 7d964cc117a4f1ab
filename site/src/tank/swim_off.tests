// Telling a polyp to swim off early, and what happens if nobody does.
import crc
import json
import ./advice
import ./tank { Tank }
import ../life/founders { Founder, genes_of }
import ../playing { old_tank, varied_sea }

// A checksum of every life, with all of its chapters, after the hints have been followed once a
// day.
fn lives_after(take tank: Tank, days: Int) -> u32 {
  for _ in 0..days * 60 {
    tank.pass_tick()
    if tank.tick() % 60 == 0 { advice.follow(edit tank) }
  }

  crc.crc32(0, json.encode(tank.colony))
}

// The checksums in these two tests are from the last version without Swim off. Don't make them
// again.
test "with no press, every life in a new line runs as it did before there was a button" {
  set_time_limit(2m)
  (founder, checksum) =
    each((Founder.rapallo, 3913569632), (Founder.shirahama, 887370584), (Founder.bocas, 3629298641))
  expect lives_after(Tank(varied_sea, genes_of(founder)), 144) == checksum
}

// Both of these fill the tank, where a polyp swims off without its buds.
test "with no press, every life in a saved colony runs as it did before there was a button" {
  set_time_limit(2m)
  (seed, tick, checksum) = each((1, 2370, 434736104), (0, 7910, 3666071006))
  expect lives_after(old_tank(:rapallo, seed, tick), 48) == checksum
}
