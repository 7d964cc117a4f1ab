fn life_of(durations: [u8]) -> (List<Chapter>, Size) {
  var chapters = List<Chapter>(), stage = Stage.larva, age = 0
  for duration in durations {
    chapters.push(Chapter { stage, age, reserves: 5000, stress: 0, worry: :heat })
    stage = stage.next()
    age += 10 * Int(duration) + 10
  }

  (chapters, age)
}

test "a spiral is unbroken, and never turns inward" (durations: List<u8>) {
  (chapters, age) = life_of(durations)
  drawn = arcs(chapters, age)
  for i in 1..drawn.size {
    expect drawn[i].points[0].distance_to(drawn[i - 1].points[steps_per_arc]) < 0.001
  }

  points = drawn.flat_map(piece => piece.points)
  for i in 1..points.size { expect points[i].length() > points[i - 1].length() - 0.001 }
}

test "a stage that began halfway through a life begins halfway out, and the life ends at the rim" {
  (chapters, age) = life_of([49, 49])
  [_, polyp] = arcs(chapters, age) else panic("there are two chapters")
  expect polyp.points[0].distance_to(Vector(-32.92, -45.30)) < 0.01
  expect polyp.points[steps_per_arc].length().is_near(100.0, 0.001)
}
