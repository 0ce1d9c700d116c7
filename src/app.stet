// A sitting: one game after another, with pauses.
import ./ballast { Move }
import ./bests { Bests, Found, RecordBook }
import ./game { Game }
import ./market { Day }
import ./metronome { Metronome }
import ./traffic { Side }

// How long play may stand still for the terminal before it pauses.
const max_wait = 2s

// How many ticks a beat takes while the game is running fast.
pub const hurry_factor = 4

// `stalled` is the pause for a terminal that has stopped answering.
pub type Phase = ready | playing(InPlay) | paused | stalled | over

// What lasts only as long as play does, so that no pause or ending has to clear it up.
pub data InPlay {
  is_hurrying: Bool = false,
  waiting_since: MonotonicTime? = none,  // while play stands still for the terminal
}

pub fn Phase.is_hurrying(self) -> Bool { self is :playing(in_play) and in_play.is_hurrying }

spec fn Phase.waiting_since(self) -> MonotonicTime? {
  if self is :playing(in_play) { in_play.waiting_since } else { none }
}

pub type App {
  pub readonly game: Game,
  pub readonly phase: Phase = :ready,
  pub readonly ticks: Size = 0,  // since the supports came out, for animation
  pub readonly ticks_fallen: Size = 0,
  pub readonly record_book: RecordBook,
  pub metronome: Metronome = Metronome.new(),
  seed: Int,
}
  // A game is over exactly when it has come to an ending.
  claim (@phase is :over) == @game.has_ended()
  // Nothing uses up more than one tick of the warning at a time, or any of it during a pause.
  claim every method {
    @game.ticks_outside <= old @game.ticks_outside + if old @phase is :playing(_) { 1 } else { 0 }
  }

  // Only a move, a gate or a tick changes a game, until it's over or another is chosen.
  claim every method except [play, open_gate, tick, beat, choose] {
    if old @phase is not :over { identical(@game, old @game) }
  }

  // A game counts toward the bests as it ends, and at no other time.
  claim every method except [note_load, note_save] {
    @record_book
      == if @phase is :over and old @phase is not :over {
        after_ending(old @record_book, bests.earned_by(@game))
      } else {
        old @record_book
      }
  }

  // Nothing makes a best worse, not even what's read from the file.
  claim every method { bests.keeps(@record_book.bests, old @record_book.bests) }
  // Only carrying on ends the pause for the terminal, and only waiting for it starts one.
  claim every method except [proceed, wait] { (@phase is :stalled) == (old @phase is :stalled) }
  // A wait lasts until the next tick or pause, so no key that leaves the game in play restarts it.
  claim every method except [tick, beat, wait] {
    if @phase is :playing(_) { @phase.waiting_since() == (old @phase).waiting_since() }
  }

  // Any pause or ending turns hurrying off, and nothing else but its own key turns it on or off.
  claim every method except [toggle_hurry] {
    @phase.is_hurrying() == ((old @phase).is_hurrying() and @phase is :playing(_))
  }

// For claims, which can't make a call that edits its argument.
fn after_move(take current: Game, move: Move) -> Game {
  current.play(move)
  current
}

fn after_gate(take current: Game, side: Side) -> Game {
  current.open_gate(side)
  current
}

fn after_tick(take current: Game) -> Game {
  current.tick()
  current
}

spec fn after_ticks(current: Game, ticks: Int) -> Game {
  if ticks <= 0 { current } else { after_tick(after_ticks(current, ticks - 1)) }
}

fn after_ending(take record_book: RecordBook, earned: Bests) -> RecordBook {
  record_book.note_ending(earned)
  record_book
}

pub fn App.new(seed: Int) -> App {
  claim result.phase is :ready and identical(result.game, Game.new(seed))
  claim result.record_book.bests == Bests {}

  App { game: Game.new(seed), record_book: RecordBook.new(), seed }
}

// Sets up a day, or the endless game for none. A paused game is abandoned.
pub fn App.choose(edit self, day: Day?) {
  claim if old @phase is :ready | :paused | :over {
    @phase is :ready and identical(@game, Game.new(@seed, day))
  } else {
    identical(self, old self)
  }

  if @phase is :playing(_) | :stalled { return }
  seed = @seed +% 1
  self = App { game: Game.new(seed, day), record_book: @record_book, seed }
}

// What's set up after this game has ended.
pub fn App.next_day(self) -> Day? {
  claim result
    == if @game.day is some(day) and @game.ending() == :won and day < 5 {
      day + 1
    } else {
      @game.day
    }

  day = try @game.day
  if @game.ending() == :won { min(day + 1, market.last_day) } else { day }
}

// Knocks out the supports, ends a pause, or builds a new arch after an ending.
pub fn App.proceed(edit self) {
  claim if old @phase is :over { @phase is :ready } else { @phase is :playing(_) }
  claim if old @phase is :over { identical(@game, Game.new(@seed, (old self).next_day())) }

  match @phase {
    :ready | :paused | :stalled => @phase = :playing(InPlay {})
    :playing(_) => {}
    :over => @choose(@next_day())
  }
}

pub fn App.pause(edit self) {
  claim @phase == if old @phase is :playing(_) { :paused } else { old @phase }

  if @phase is :playing(_) { @phase = :paused }
}

// Takes the place of a beat while play stands still for the terminal, as it has at least `since`.
pub fn App.wait(edit self, since: MonotonicTime, now: MonotonicTime) {
  spec began = (old @phase).waiting_since() else since
  claim if old @phase is :playing(_) {
    if now - began >= 2s { @phase is :stalled } else { @phase is :playing(_) }
  } else {
    @phase == old @phase
  }

  claim if @phase is :playing(_) { @phase.waiting_since() == began }

  :playing(in_play) = @phase else return
  start = in_play.waiting_since else since
  @phase = if now - start >= max_wait {
    :stalled
  } else {
    :playing(InPlay { ..in_play, waiting_since: start })
  }
}

// Follows a move or a tick. It can't be a method, since App's claims don't hold until it has run.
fn note_any_ending(current: Game, edit phase: Phase, edit record_book: RecordBook) {
  claim phase == if current.has_ended() { :over } else { old phase }
  claim record_book
    == if current.has_ended() {
      after_ending(old record_book, bests.earned_by(current))
    } else {
      old record_book
    }

  if not current.has_ended() { return }
  phase = :over
  record_book.note_ending(bests.earned_by(current))
}

pub fn App.play(edit self, move: Move) {
  claim if old @phase is not :playing(_) { identical(self, old self) }
  claim if old @phase is :playing(_) { identical(@game, after_move(old @game, move)) }
  claim @phase == old @phase or (old @phase is :playing(_) and @phase is :over)

  if @phase is not :playing(_) { return }
  @game.play(move)
  note_any_ending(@game, edit @phase, edit @record_book)
}

pub fn App.open_gate(edit self, side: Side) {
  claim if old @phase is not :playing(_) { identical(self, old self) }
  claim if old @phase is :playing(_) { identical(@game, after_gate(old @game, side)) }
  claim @phase == old @phase

  if @phase is :playing(_) { @game.open_gate(side) }
}

pub fn App.tick(edit self) {
  // No warning runs out during a pause.
  claim if old @phase is not :playing(_) { identical(@game, old @game) }

  // Otherwise the game takes exactly one tick.
  claim if old @phase is :playing(_) { identical(@game, after_tick(old @game)) }
  claim if old @phase is :playing(_) { @phase is :playing(_) | :over } else { @phase == old @phase }
  claim @phase.waiting_since() is none

  if @phase is :ready | :paused | :stalled { return }
  if edit @phase is :playing(in_play) { in_play.waiting_since = none }
  @ticks += 1
  if @phase is :over {
    @ticks_fallen += 1
    return
  }

  @game.tick()
  note_any_ending(@game, edit @phase, edit @record_book)
}

pub fn App.toggle_hurry(edit self) {
  claim if old @phase is not :playing(_) { identical(self, old self) }
  claim if old @phase is :playing(_) {
    @phase is :playing(_) and @phase.is_hurrying() != (old @phase).is_hurrying()
  }

  if edit @phase is :playing(in_play) { in_play.is_hurrying = not in_play.is_hurrying }
}

// A warning holds hurrying up, so that the player gets all three seconds of it.
pub fn App.is_fast(self) -> Bool { @phase.is_hurrying() and not @game.line.is_outside() }

// What happens in 50 ms of real time. A fast beat stops at the tick that brings a warning or an
// ending, so that those are seen from their start.
pub fn App.beat(edit self) {
  spec start = old @game.ticks

  // Hurrying changes no result: the game goes through the same ticks as it would one at a time.
  claim identical(@game, after_ticks(old @game, @game.ticks - start))
  claim if old @phase is not :playing(_) {
    @game.ticks == start
  } else if not (old @phase).is_hurrying() or (old @game).line.is_outside() {
    @game.ticks == start + 1
  } else {
    start < @game.ticks <= start + 4
      and (@game.ticks == start + 4 or @game.line.is_outside() or @phase is :over)
  }

  claim if old @phase is :playing(_) { @phase is :playing(_) | :over } else { @phase == old @phase }
  claim @phase.waiting_since() is none

  if not @is_fast() {
    @tick()
    return
  }

  for taken in 0..hurry_factor {
    invariant @is_fast() and @game.ticks == start + taken and @record_book == old @record_book

    // So far the game has only taken ordinary ticks.
    invariant identical(@game, after_ticks(old @game, taken))

    @tick()
    if not @is_fast() { break }
  }
}

pub fn App.note_load(edit self, found: Found) { @record_book.note_load(found) }

pub fn App.note_save(edit self, before: Bests?) { @record_book.note_save(before) }
