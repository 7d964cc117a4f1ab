import ./tank { having_sent }

fn bocas_line(sent: [Int], tick: Size = 8640) -> Colony {
  having_sent(sent, [(0, 9000)], tick).colony
}

test "a best is only beaten by more points on day 144, and is its own founder's" {
  var bests = Bests()
  expect not bests.record(bocas_line([9], tick: 8639)) and bests.of(:bocas) is none
  expect bests.record(bocas_line([])) and bests.of(:bocas) == 0
  expect bests.record(bocas_line([6, 6])) and bests.of(:bocas) == 12
  expect not bests.record(bocas_line([6, 6])) and not bests.record(bocas_line([6, 5]))
  expect not bests.record(bocas_line([7, 7], tick: 9200))
  expect Founder.all.map(founder => bests.of(founder)) == [none, none, some(12)]
  expect bests.record(bocas_line([6, 7])) and bests.of(:bocas) == 13
}
