// For the tests of several modules: games in particular states, and a way to read a picture.
import system { FakeEnv }
import ./ballast { Move }
import ./game { Game }
import ./picture { Ink, Picture }

pub const bests_path = "/home/player/.local/state/hold-the-arch-up/bests.jsonl"

// Parks the full cart on the left haunch, which is more than the bare arch can take.
pub const overload_moves: List<Move> = [:left, :left, :left, :left, :left, :lift, :right, :right]

// The keys for those moves.
pub const overload: Text = overload_moves.map(move => key_for(move)).join("")

table key_for(move: Move) -> Str {
  :left  => "a"
  :right => "d"
  :drop  => "s"
  :lift  => "w"
}

// A game that nobody has played, on the first tick that finds the line outside.
pub fn game_in_trouble(seed: Int) -> Game {
  var current = Game.new(seed)
  while not current.line.is_outside() { current.tick() }
  current
}

pub fn fallen_game(seed: Int) -> Game {
  var current = Game.new(seed)
  while not current.has_fallen() { current.tick() }
  current
}

// A game after these moves, each of which is followed by some ticks.
pub fn game_after(seed: Int, steps: [(Move, u8)]) -> Game {
  var current = Game.new(seed)
  for (move, ticks) in steps {
    current.play(move)
    for _ in 0..ticks { current.tick() }
  }

  current
}

// The columns that have this ink at any level, from left to right.
pub fn columns_with(canvas: Picture, ink: Ink) -> List<Int> {
  levels = List.filled_by(2 * picture.rows, i => picture.bottom + i)
  columns = List.filled_by(picture.width, i => picture.left + i)
  columns.filter(x => levels.any(level => canvas.at(x, level) == ink))
}

pub fn env_with_home() -> FakeEnv {
  var env = FakeEnv.new()
  env.vars["HOME"] = "/home/player"
  env
}
