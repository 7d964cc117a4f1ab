import ../helpers/tanks { cove, luma, old_tank, tavi, well_kept_until }

test "a polyp will bud until it has had two, has no room or is told to swim off" {
  var tank = old_tank(:rapallo, 0, 7910)
  expect [cove, tavi].map(id => tank.colony.animals[id].buds) == [1, 2]
  expect [cove, tavi].map(id => plan_of(tank, id)) == [:bud, :swim_off]
  for id in [cove, tavi] { tank.tell_to_swim(id) }
  expect [cove, tavi].map(id => plan_of(tank, id)) == [:go_as_told, :go_as_told]

  full = well_kept_until(3179, seed: 0)
  expect (full.colony.living(), full.colony.animals[luma].buds) == (16, 1)
  expect plan_of(full, luma) == :swim_off
}
