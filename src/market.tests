import ./game { Game }

fn wait(edit current: Game, ticks: Int) {
  for _ in 0..ticks { current.tick() }
}

test "a day's wagons wait until they're let go" {
  day = each(1..=5)
  var current = Game.new(1, day)
  wait(edit current, 900)
  expect current.traffic.wagons.is_empty()
  expect waiting(day, :left, current.traffic) == queue(day, :left)
}

test "a wagon reaches the bridge in 4.5 s, and the far bank in 22.5 s" {
  (side, near_end) = each((Side.left, 0), (Side.right, 60))
  var current = Game.new(1, 1)
  current.open_gate(side)
  wait(edit current, 89)
  expect current.traffic.kg_at(near_end) == 0
  current.tick()
  expect current.traffic.kg_at(near_end) == 4000
  wait(edit current, 359)
  expect current.traffic.score == 0
  current.tick()
  expect current.traffic.score == 4
}

test "a gate stays shut for 6 s, forgets the keys meanwhile, and leaves the other ready" {
  var current = Game.new(1, 1)
  current.open_gate(:left)
  expect ticks_until_ready(:right, current.traffic) == 0
  for _ in 0..120 {
    current.open_gate(:left)
    current.tick()
  }

  expect waiting(1, :left, current.traffic) == [6]
  current.open_gate(:left)
  expect current.traffic.wagons.map(wagon => wagon.tonnes) == [4, 6]
}

test "an empty bank lets nothing go, and the endless game has no gates" {
  var current = Game.new(1, each(2, none))
  current.open_gate(:right)
  expect current.traffic.wagons.is_empty()
}
