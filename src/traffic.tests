fn Traffic.run(edit self, ticks: Int) {
  for _ in 0..ticks { @tick() }
}

test "a wagon weighs on the column that it has reached" {
  var traffic = Traffic.new()
  traffic.admit(7, :left, 2)
  traffic.admit(5, :right, 2)
  expect traffic.kg_at(each(0..=span)) == 0
  traffic.run(2 * (approach + 10))
  expect traffic.kg_at(10) == 7000 and traffic.kg_at(50) == 5000 and traffic.kg_at(11) == 0
  traffic.run(2 * 20)
  expect traffic.kg_at(30) == 12_000
}

test "a wagon scores as it reaches the far bank, and never again" {
  var traffic = Traffic.new()
  traffic.admit(7, each(Side.all), 3)
  traffic.run(3 * (approach + span) - 1)
  expect traffic.score == 0
  traffic.tick()
  expect traffic.score == 7
  traffic.run(1000)
  expect traffic.score == 7
}

test "wagons that are alike and arrive together each score" {
  var traffic = Traffic.new()
  for from in [Side.left, :left, :right] { traffic.admit(4, from, 1) }
  traffic.run(approach + span)
  expect traffic.score == 12
}
