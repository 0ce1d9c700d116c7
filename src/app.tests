fn hurrying(day: Day?, seed: Int = 1) -> App {
  var app = App.new(seed)
  app.choose(day)
  app.proceed()
  app.toggle_hurry()
  app
}

test "a beat takes four ticks while hurrying, and one once that's turned off" {
  var app = hurrying(each(none, 1))
  app.beat()
  expect app.game.ticks == 4
  app.toggle_hurry()
  app.beat()
  expect app.game.ticks == 5
}

test "a warning takes sixty beats, whichever tick of a fast beat brings it on" {
  var app = hurrying(2)
  app.open_gate(:left)
  for _ in 0..each(0..4) { app.tick() }
  while not app.game.line.is_outside() { app.beat() }
  expect app.game.ticks == 132 and app.game.ticks_outside == 1
  for _ in 0..60 {
    expect app.phase is :playing(_) and app.phase.is_hurrying()
    app.beat()
  }

  expect app.game.ending() == :fallen and app.ticks_fallen == 0
}

test "an ending stops a fast beat, and turns hurrying off" {
  var app = hurrying(1)
  for _ in 0..each(0..4) { app.tick() }
  while app.phase is :playing(_) { app.beat() }
  expect app.game.time() == 60s and app.ticks_fallen == 0 and not app.phase.is_hurrying()
}

type Press = move(Move) | gate(Side) | hurry

// The second game is never hurried, and gets each key at the same moment on the wagons' clock.
test "hurrying changes no result" (seed: Int, day: Day?, steps: List<(Press, u8)>) {
  var app = hurrying(day, seed)
  var plain = copy app.game
  for (press, beats) in steps {
    match press {
      :move(move) => _ = (app.play(move), plain.play(move))
      :gate(side) => _ = (app.open_gate(side), plain.open_gate(side))
      :hurry => app.toggle_hurry()
    }

    for _ in 0..beats { app.beat() }
    for _ in plain.ticks..app.game.ticks { plain.tick() }
  }

  while app.phase is :playing(_) { app.beat() }
  while not plain.has_ended() { plain.tick() }
  expect app.game.ending() == plain.ending() and app.game.ticks == plain.ticks
  expect app.game.traffic == plain.traffic and app.game.ballast == plain.ballast
  expect app.record_book.bests == bests.earned_by(plain)
}
