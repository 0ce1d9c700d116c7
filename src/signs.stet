// The signs that stand in front of the picture. Each keeps to a place where the line can't be while
// it's shown.
import extra/tui { Frame, Style }
import ./bests { Bests }
import ./game { Game }
import ./market { Day }
import ./picture { Look, Zoom }
import ./traffic { Side }

// The narrower bank is this many columns wide.
const bank_width = 9

// The first row of the picture that's below the road.
const bank_row = 6

// The first row of the picture with room for the menu under a new arch.
const menu_row = 13

const how_to_play: List<Text> = [
  "On a market day, z lets the next wagon go from the left, and x from the right.",
  "A gate then shuts for 6 s. Win with all across by sundown and the line inside.",
]

table sign_style(look: Look) -> Style {
  :pixels => Style { color: :numbered(231), background: :numbered(233) }
  :glyphs => Style {}
}

// On the face of each bank: its gate, and the wagons that wait behind it.
pub fn put_queues(edit art: Frame, current: Game, day: Day, look: Look, zoom: Zoom) {
  margin = (zoom - 1) * bank_width / 2
  for side in Side.all {
    column = if side is :left { margin } else { art.columns - bank_width - margin }
    for row, text in queue_lines(current, day, side) {
      art.put(column, bank_row * zoom + row, text.pad_end(bank_width), sign_style(look))
    }
  }
}

fn queue_lines(current: Game, day: Day, side: Side) -> List<Text> {
  shut_for = game.tick_length * market.ticks_until_ready(side, current.traffic)
  var lines: List<Text> = [
    if side is :left { "Gate z" } else { "Gate x" },
    if shut_for == 0s { "READY" } else { "shut {shut_for.ms().ceil_div(1000)} s" },
  ]

  weights = market.waiting(day, side, current.traffic)
  if weights.is_empty() { lines.push("no wagons") }
  for place, tonnes in weights {
    lines.push((if place == 0 { "next" } else { "then" }) + "{tonnes} t".pad_start(5))
  }

  lines
}

// Before the start: how a day is played, in the sky, and the games to choose from, under the arch.
pub fn put_menu(edit art: Frame, chosen: Day?, records: Bests, look: Look, zoom: Zoom) {
  for row, text in how_to_play { put_centered(edit art, row, text, sign_style(look)) }
  for key in 0..=market.last_day {
    day = Day.of(key)
    title = if day is none { "Endless game" } else { "Market day {key}" }
    mark = if day == chosen { ">" } else { " " }
    text = " {mark} {key}  {title}   {best(records, day).pad_end(13)}"
    put_centered(edit art, menu_row * zoom + key, text, sign_style(look))
  }
}

// In the river, which is below the lowest that the line can go.
pub fn put_notice(edit art: Frame, text: Str) {
  put_centered(edit art, art.rows - 1, text, Style { bold: true, reverse: true })
}

pub fn best(records: Bests, day: Day?) -> Text {
  number = day else return "Best: {records.tonnes} t"
  if records.time(number) is some(tenths) { "Best: {seconds(tenths)}" } else { "Best: none" }
}

pub fn seconds(tenths: Int) -> Text { "{tenths / 10}.{tenths % 10} s" }

pub fn put_centered(edit frame: Frame, row: Int, text: Str, style: Style) {
  frame.put((frame.columns - text.char_count()) / 2, row, text, style)
}
