// A sitting: one game after another, with pauses.
import ./ballast { Move }
import ./game { Game }

pub type Phase = ready | playing | paused | over

pub type App {
  pub readonly game: Game,
  pub readonly phase: Phase = :ready,
  pub readonly ticks: Size = 0,  // since the supports came out, for animation
  pub readonly ticks_fallen: Size = 0,
  pub readonly best_score: Int = 0,  // of the games that are over
  seed: Int,
}
  // A game is over only when its arch has fallen.
  claim (@phase is :over) == @game.has_fallen()

pub fn App.new(seed: Int) -> App { App { game: Game.new(seed), seed } }

// Knocks out the supports, ends a pause, or builds a new arch after a collapse.
pub fn App.proceed(edit self) {
  match @phase {
    :ready | :paused | :playing => @phase = :playing
    :over => self = App { ..App.new(@seed +% 1), best_score: @best_score }
  }
}

pub fn App.pause(edit self) {
  if @phase is :playing { @phase = :paused }
}

pub fn App.play(edit self, move: Move) {
  claim if old @phase is not :playing { identical(self, old self) }

  if @phase is :playing { @game.play(move) }
}

pub fn App.tick(edit self) {
  // No warning runs out during a pause.
  claim if old @phase is not :playing { identical(@game, old @game) }

  if @phase is :ready | :paused { return }
  @ticks += 1
  if @phase is :over {
    @ticks_fallen += 1
    return
  }

  @game.tick()
  if @game.has_fallen() {
    @phase = :over
    @best_score = max(@best_score, @game.traffic.score)
  }
}
