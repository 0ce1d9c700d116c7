// What each key does.
import extra/term_ui as ui
import extra/tui
import ./app { App }
import ./ballast { Move }
import ./link { Link }
import ./market { Day }

table move_for(key: tui.Key) -> Move? {
  :left or :char('a') or :char('h')  => :left
  :right or :char('d') or :char('l') => :right
  :down or :char('s') or :char('j') or :char(' ') => :drop
  :up or :char('w') or :char('k')    => :lift
  else                               => none
}

pub fn take_keys(edit app: App) {
  ui.intercept_keys(event => {
    // The event loop goes on to suspend the program, since the key isn't taken.
    if event is :key(:char('z'), :ctrl) { app.pause() }

    // It redraws for Ctrl-L. In play, the ticks that follow show how long that takes to arrive.
    if event is :key(:char('l'), :ctrl) and app.phase is not :playing(_) { Link.note_redraw() }
    event is :key(key, :plain) and handle_key(edit app, without_caps(key))
  })
}

fn without_caps(key: tui.Key) -> tui.Key {
  if key is :char(letter) { :char(letter.lower_ascii()) } else { key }
}

// Returns whether the key means anything.
fn handle_key(edit app: App, key: tui.Key) -> Bool {
  match key {
    :char('q') => ui.quit()
    :enter => {
      if app.phase is :stalled { Link.ask_again() }
      app.proceed()
    }
    :char('p') => if app.phase is :paused { app.proceed() } else { app.pause() }
    :char('f') => app.toggle_hurry()
    :char('z') => app.open_gate(:left)
    :char('x') => app.open_gate(:right)
    :char('0') => app.choose(none)
    :char(digit) if Day.of(Int(digit) - Int('0')) is some(day) => app.choose(day)
    else => app.play(move_for(key) else return false)
  }

  true
}
