// A sitting: one game after another, with pauses.
import ./ballast { Move }
import ./game { Game }

// How long play may stand still for the terminal before it pauses.
const max_wait = 2s

// `stalled` is the pause for a terminal that has stopped answering.
pub type Phase = ready | playing | paused | stalled | over

pub type App {
  pub readonly game: Game,
  pub readonly phase: Phase = :ready,
  pub readonly ticks: Size = 0,  // since the supports came out, for animation
  pub readonly ticks_fallen: Size = 0,
  pub readonly best_score: Int = 0,  // of the games that are over
  seed: Int,
  waiting_since: MonotonicTime? = none,  // while play stands still for the terminal
}
  // A game is over only when its arch has fallen.
  claim (@phase is :over) == @game.has_fallen()
  // Nothing uses up more than one tick of the warning at a time, or any of it during a pause.
  claim every method {
    @game.ticks_outside <= old @game.ticks_outside + if old @phase is :playing { 1 } else { 0 }
  }

  // Only a move or a tick changes a game, until it's over.
  claim every method except [play, tick] {
    if old @phase is not :over { identical(@game, old @game) }
  }

  // The best score is the highest that any game has ended with.
  claim every method {
    @best_score
      == if @phase is :over { max(old @best_score, @game.traffic.score) } else { old @best_score }
  }

  claim if @phase is :over { @best_score >= @game.traffic.score }
  // Only carrying on ends the pause for the terminal, and only waiting for it starts one.
  claim every method except [proceed, wait] { (@phase is :stalled) == (old @phase is :stalled) }
  // A wait lasts until the next tick or pause, so no key that leaves the game in play restarts it.
  claim if @phase is not :playing { @waiting_since is none }
  claim every method except [tick, wait] {
    if @phase is :playing { @waiting_since == old @waiting_since }
  }

// For claims, which can't make a call that edits its argument.
fn after_move(take current: Game, move: Move) -> Game {
  current.play(move)
  current
}

fn after_tick(take current: Game) -> Game {
  current.tick()
  current
}

pub fn App.new(seed: Int) -> App {
  claim result.phase is :ready and identical(result.game, Game.new(seed))
  claim result.best_score == 0

  App { game: Game.new(seed), seed }
}

// Knocks out the supports, ends a pause, or builds a new arch after a collapse.
pub fn App.proceed(edit self) {
  claim @phase == if old @phase is :over { :ready } else { :playing }
  claim if old @phase is :over { identical(@game, Game.new(@seed)) }

  match @phase {
    :ready | :paused | :stalled | :playing => @phase = :playing
    :over => self = App { ..App.new(@seed +% 1), best_score: @best_score }
  }
}

pub fn App.pause(edit self) {
  claim @phase == if old @phase is :playing { :paused } else { old @phase }

  if @phase is :playing { @phase = :paused }
  @waiting_since = none
}

// Takes the place of a tick while play stands still for the terminal, as it has at least `since`.
pub fn App.wait(edit self, since: MonotonicTime, now: MonotonicTime) {
  spec began = (old @waiting_since) else since
  claim @phase == if old @phase is :playing and now - began >= 2s { :stalled } else { old @phase }
  claim if @phase is :playing { @waiting_since == began }

  if @phase is not :playing { return }
  start = @waiting_since else since
  (@phase, @waiting_since) = if now - start >= max_wait {
    (:stalled, none)
  } else {
    (:playing, start)
  }
}

pub fn App.play(edit self, move: Move) {
  claim if old @phase is not :playing { identical(self, old self) }
  claim if old @phase is :playing { identical(@game, after_move(old @game, move)) }
  claim @phase == old @phase

  if @phase is :playing { @game.play(move) }
}

pub fn App.tick(edit self) {
  // No warning runs out during a pause.
  claim if old @phase is not :playing { identical(@game, old @game) }

  // Otherwise the game takes exactly one tick.
  claim if old @phase is :playing { identical(@game, after_tick(old @game)) }
  claim @phase == old @phase or (old @phase is :playing and @phase is :over)
  claim @waiting_since is none

  if @phase is :ready | :paused | :stalled { return }
  @waiting_since = none
  @ticks += 1
  if @phase is :over {
    @ticks_fallen += 1
    return
  }

  @game.tick()
  if @game.has_fallen() {
    @phase = :over
    @best_score = max(@best_score, @game.traffic.score)
  }
}
