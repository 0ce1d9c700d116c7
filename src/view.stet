// What the screen shows, and what each key does.
import extra/term_ui as ui

pub fn show() {
  ui.label("HOLD THE ARCH UP")
  if ui.is_pressed(:char('q')) { ui.quit() }
}
