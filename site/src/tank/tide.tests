import json
import ./tank { Tank }
import ../playing { old_tank }

// What the last version without tides made of the tank below. Don't make this again.
const left_alone: Str = embed "left_alone.json"

test "with nothing pressed, every animal lives through a tide just as it did before there were any" {
  var tank = old_tank(:bocas, 3, 1970)
  while tank.tick() < 2880 { tank.pass_tick() }
  expect tank == json.decode<Tank>(left_alone)
}
