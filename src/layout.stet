// Lays out the page: the score and a message, then the picture and its signs, and then the keys.
import extra/tui { Frame, Style }
import ./app { App, Phase, hurry_factor }
import ./ballast
import ./game { Game }
import ./market { Day }
import ./picture { Look, Zoom }
import ./scene
import ./signs { put_centered }

// The score and the message go above the picture, and the keys below it.
pub const text_rows = 3

// Where the middle items of the top line start, in columns. They stay put as the numbers change,
// and leave room for the longest in a window of 80:
//
// Day 3  Sundown: 16 s  Carried across: 39 of 39 t  Cart: 2/3 bags  Best: 34.5 s
// HOLD THE ARCH UP            Carried across: 147 t   Cart: 2/3 bags Best: 147 t
const day_score_before_center = 17
const day_cart_before_edge = 29
const endless_cart_before_edge = 27

// The warning's bar loses a block in this many ticks.
const ticks_per_block = 3

table key_help(phase: Phase, next_day: Day?) -> Text {
  :ready      | none      => "Enter knocks out the supports    ← → drive    ↓ drop    ↑ lift    q quit"
  :ready      | _         => "Enter knocks out the supports  z x gates  ← → drive  ↓ drop  ↑ lift  q quit"
  :playing(_) | none      => "← → drive    ↓ drop a bag    ↑ lift a bag    f hurry    p pause    q quit"
  :playing(_) | _         => "z left gate  x right gate  ← → drive  ↓ drop  ↑ lift  f hurry  p pause  q quit"
  :paused     | _         => "PAUSED    Enter or p to carry on    q quit    0-5 choose a game"
  :stalled    | _         => "PAUSED: the terminal stopped answering    Enter to carry on    q quit"
  :over       | none      => "Enter builds a new arch    q quit    0-5 choose a game"
  :over       | some(day) => "Enter sets up day {day}    q quit    0-5 choose a game"
}

pub fn draw(edit page: Frame, app: App, look: Look, zoom: Zoom) {
  var art = scene.paint(app.game, app.ticks, app.ticks_fallen).to_frame(look, zoom)
  if app.game.day is some(day) { signs.put_queues(edit art, app.game, day, look, zoom) }
  if app.phase is :ready {
    signs.put_menu(edit art, app.game.day, app.record_book.bests, look, zoom)
  }

  if app.phase is :ready | :over { signs.put_notice(edit art, file_trouble(app)) }
  if app.phase.is_hurrying() { signs.put_notice(edit art, hurry_notice(app)) }
  put_top_line(edit page, app)
  said = message(app)
  put_centered(edit page, 1, said.text, said.style)
  page.put_frame(0, 2, art)
  put_centered(edit page, page.rows - 1, key_help(app.phase, app.next_day()), Style {
    bold: app.phase is not :playing(_),
  })
}

fn put_top_line(edit page: Frame, app: App) {
  bold = Style { bold: true }
  score = "Carried across: {carried(app.game)} t"
  load = "Cart: {app.game.ballast.carried}/{ballast.cart_capacity} bags"
  if app.game.day is some(day) {
    left = (market.sundown(day) - app.game.time()).ms().ceil_div(1000)
    page.put(1, 0, "Day {day}  Sundown: {left} s", bold)
    page.put(page.columns / 2 - day_score_before_center, 0, score, bold)
    page.put(page.columns - day_cart_before_edge, 0, load, Style {})
  } else {
    page.put(1, 0, "HOLD THE ARCH UP", bold)
    put_centered(edit page, 0, score, bold)
    page.put(page.columns - endless_cart_before_edge, 0, load, Style {})
  }

  best = signs.best(app.record_book.bests, app.game.day)
  page.put(page.columns - best.size - 1, 0, best, Style {})
}

fn file_trouble(app: App) -> Text {
  unread = if app.record_book.is_whole { "" } else { " Couldn't read the saved bests. " }
  unread + if app.record_book.saving is :failed { " Your best wasn't saved. " } else { "" }
}

fn hurry_notice(app: App) -> Text {
  if app.is_fast() {
    " HURRY x{hurry_factor} "
  } else {
    " Hurrying waits until the line is inside "
  }
}

fn carried(current: Game) -> Text {
  score = current.traffic.score
  if current.day is some(day) { "{score} of {market.total_tonnes(day)}" } else { "{score}" }
}

fn message(app: App) -> tui.Run {
  if app.game.ending() is some(ending) {
    score = app.game.traffic.score
    text = match ending {
      :won => {
        praise = if app.record_book.new_best is not none { "That's a new best! " } else { "" }
        " Every wagon is across. You won the day in {signs.seconds(app.game.tenths())}. {praise}"
      }
      :fallen => " The arch has fallen. You carried {score} tonnes across. "
      :sundown => " The day ends at sundown. The arch stands. You carried {score} tonnes across. "
    }

    return tui.Run { text, style: Style { bold: true, reverse: true } }
  }

  if app.game.line.is_outside() {
    return tui.Run {
      text: warning(app.game),
      style: Style { color: :red, bold: true, reverse: true },
    }
  }

  tui.Run { text: "Keep the line in the stone. Weight lifts it, so put sandbags where it sags." }
}

fn warning(current: Game) -> Text {
  ticks_left = game.warning_ticks - current.ticks_outside
  time_left = (game.tick_length * ticks_left).float_seconds()
  blocks = ticks_left.ceil_div(ticks_per_block)
  bar = "■".repeat(blocks) + "·".repeat(game.warning_ticks / ticks_per_block - blocks)
  " THE LINE IS OUTSIDE THE STONE! Collapse in {time_left.to_fixed(1)} s {bar} "
}
