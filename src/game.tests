import ./helpers

// Piles bags on the left haunch until the line leaves the stone, and leaves the cart on the pile.
fn overloaded() -> Game {
  var game = Game.new(1)
  moves: List<Move> = [:left, :left, :left, :drop, :drop, :drop, :left, :left, :lift, :lift, :lift]
  for move in moves + [:right, :right] { game.play(move) }
  game
}

test "the arch starts sound" { expect not Game.new(1).line.is_outside() }

test "a move bends the line at once, without waiting for a tick" {
  var game = Game.new(1)
  game.play(:left)
  expect game.line.offset_mm(24) > Game.new(1).line.offset_mm(24)
}

test "the arch stands for three seconds with the line outside, and then falls" {
  var game = overloaded()
  expect game.line.is_outside()
  for _ in 0..60 { game.tick() }
  expect not game.has_fallen() and tick_length * 60 == 3s
  game.tick()
  expect game.has_fallen()
}

test "bringing the line back inside between two ticks starts the warning again" {
  var game = overloaded()
  for _ in 0..60 { game.tick() }
  for move in [Move.left, :left] { game.play(move) }
  expect not game.line.is_outside()
  for move in [Move.right, :right] { game.play(move) }
  expect game.line.is_outside() and game.ticks_outside == 0
}

test "a move that leaves the line outside doesn't start the warning again" {
  var game = overloaded()
  for _ in 0..30 { game.tick() }
  game.play(:drop)
  expect game.ticks_outside == 30
}

test "nothing moves or scores after the collapse" {
  fallen = helpers.fallen_game(1)
  var game = copy fallen
  game.play(each(Move.all))
  for _ in 0..1000 { game.tick() }
  expect game.traffic == fallen.traffic and game.ballast == fallen.ballast
}

test "it falls just when the line has been seen outside for 61 ticks" (
  seed: Int,
  steps: List<(Move, u8)>,
) {
  var game = Game.new(seed), seen_outside = 0
  for (move, ticks) in steps {
    game.play(move)
    if not game.line.is_outside() { seen_outside = 0 }
    for _ in 0..ticks {
      game.tick()
      seen_outside = if game.line.is_outside() { seen_outside + 1 } else { 0 }
      expect game.has_fallen() == (seen_outside >= 61)
    }
  }
}
