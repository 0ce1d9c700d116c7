// Moves the game on in real time, a beat every 50 ms, but holds it back for a terminal that's
// behind.
import extra/term_ui as ui
import ./app { App }
import ./game { Game }
import ./link { Link }
import ./metronome { Metronome }

// The beats go on after an ending, for the river and the falling stones.
pub fn keep_time(edit app: App) {
  if app.phase is not :playing(_) | :over {
    app.metronome.stop(Clock.monotonic())
  } else if is_beat_due(edit app.metronome) {
    beat_or_wait(edit app)
  }
}

// Pauses a game that's in play, and stops the beats in any phase.
pub fn stop(edit app: App) {
  claim identical(app.game, old app.game)
  claim app.phase == if old app.phase is :playing(_) { :paused } else { old app.phase }

  app.pause()
  app.metronome.stop(Clock.monotonic())
}

// `ui.every` won't do, since it starts a whole new period after each pause.
fn is_beat_due(edit pulse: Metronome) -> Bool {
  pulse.run(Clock.monotonic())
  is_due = ui.after("beat {pulse.number}", pulse.delay)
  if is_due { pulse.advance(Clock.monotonic()) }
  is_due
}

fn beat_or_wait(edit app: App) {
  now = Clock.monotonic()
  if waits_for_terminal(app.game, now) {
    // The first beats are skipped while the terminal won't take a frame.
    app.wait(since: Link.blocked_since() else (now - game.tick_length), now)
    link.offer_roll_call()
  } else {
    app.beat()
    Link.note_tick()
  }
}

// The game stands still while the terminal is far behind, and until it has shown a new warning or
// answered a roll call.
fn waits_for_terminal(current: Game, now: MonotonicTime) -> Bool {
  is_warning_unseen = current.ticks_outside == 1 and Link.is_warning_unconfirmed()
  Link.is_far_behind(now) or is_warning_unseen or Link.is_calling_roll()
}
