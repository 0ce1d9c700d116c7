// Games in particular states, for the tests of several modules.
import ./ballast { Move }
import ./game { Game }

// A game that nobody has played, on the first tick that finds the line outside.
pub fn game_in_trouble(seed: Int) -> Game {
  var current = Game.new(seed)
  while not current.line.is_outside() { current.tick() }
  current
}

pub fn fallen_game(seed: Int) -> Game {
  var current = Game.new(seed)
  while not current.has_fallen() { current.tick() }
  current
}

// A game after these moves, each of which is followed by some ticks.
pub fn game_after(seed: Int, steps: [(Move, u8)]) -> Game {
  var current = Game.new(seed)
  for (move, ticks) in steps {
    current.play(move)
    for _ in 0..ticks { current.tick() }
  }

  current
}
