// The signs that stand in front of the picture. Each keeps to a place where the line can't be while
// it's shown.
import extra/tui { Frame, Style }
import ./game { Game }
import ./market { Day }
import ./picture { Look, Zoom }
import ./traffic { Side }

// The narrower bank is this many columns wide.
const bank_width = 9

// The first row of the picture that's below the road.
const bank_row = 6

table sign_style(look: Look) -> Style {
  :pixels => Style { color: :numbered(231), background: :numbered(233) }
  :glyphs => Style {}
}

// On the face of each bank: its gate, and the wagons that wait behind it.
pub fn put_queues(edit art: Frame, current: Game, day: Day, look: Look, zoom: Zoom) {
  margin = (zoom - 1) * bank_width / 2
  for side in Side.all {
    column = if side is :left { margin } else { art.columns - bank_width - margin }
    for row, text in queue_lines(current, day, side) {
      art.put(column, bank_row * zoom + row, text.pad_end(bank_width), sign_style(look))
    }
  }
}

fn queue_lines(current: Game, day: Day, side: Side) -> List<Text> {
  shut_for = game.tick_length * market.ticks_until_ready(side, current.traffic)
  var lines: List<Text> = [
    if side is :left { "Gate z" } else { "Gate x" },
    if shut_for == 0s { "READY" } else { "shut {shut_for.ms().ceil_div(1000)} s" },
  ]

  weights = market.waiting(day, side, current.traffic)
  if weights.is_empty() { lines.push("no wagons") }
  for place, tonnes in weights {
    lines.push((if place == 0 { "next" } else { "then" }) + "{tonnes} t".pad_start(5))
  }

  lines
}
