// What the event loop runs. It takes the keys, keeps time and draws the page, if there's room.
import extra/term_ui as ui
import ./app { App }
import ./bests_file
import ./controls
import ./layout { text_rows }
import ./link { Link }
import ./picture { Look, Zoom }
import ./timekeeper

// This runs again after every key or timer, so the state changes only inside a handler, or in a way
// that's safe to repeat.
pub fn show(edit app: App, look: Look) {
  ui.with_size((columns, rows) => {
    // It's 0 if the picture doesn't fit.
    fitting_zoom = min(columns / picture.width, (rows - text_rows) / picture.rows)
    if Zoom.of(min(fitting_zoom, picture.max_zoom)) is some(zoom) {
      show_game(edit app, look, zoom)
    } else {
      ask_for_room(edit app)
    }
  })
}

fn show_game(edit app: App, look: Look, zoom: Zoom) {
  // Whatever changes the game comes first, so that no frame is drawn before its news is noted or
  // its best is saved. A best that the player has seen is then already safe.
  run_game(edit app)
  if app.record_book.saving is :due { app.note_save(bests_file.save(app.record_book.bests)) }
  show_page(app, look, zoom)
}

fn run_game(edit app: App) {
  was_outside = app.game.line.is_outside()

  // Keys go first, so that one which pauses or carries on also stops or starts the beats.
  controls.take_keys(edit app)
  timekeeper.keep_time(edit app)

  // Either of those can bring on a warning, which the terminal then has to confirm.
  if app.game.line.is_outside() and not was_outside { Link.note_warning() }
}

fn show_page(app: App, look: Look, zoom: Zoom) {
  // A canvas costs time for each of its cells, even blank ones, so it's no larger than the page.
  (width, height) = (picture.width * zoom, picture.rows * zoom + text_rows)
  ui.overlay(:center, () => {
    ui.canvas(:fixed(width), :fixed(height), (edit page) => layout.draw(edit page, app, look, zoom))
  })
}

fn ask_for_room(edit app: App) {
  // Nothing happens to a game that the player can't see, whatever is pressed.
  claim identical(app.game, old app.game)
  claim app.phase == if old app.phase is :playing(_) { :paused } else { old app.phase }

  timekeeper.stop(edit app)
  if ui.is_pressed(:char('q')) or ui.is_pressed(:char('Q')) { ui.quit() }
  needed = "{picture.width} by {picture.rows + text_rows}"
  ui.text("The game is waiting for a window of at least {needed}. Press q to quit.")
}
