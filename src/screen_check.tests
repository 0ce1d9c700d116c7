// Reads the line and the stone off a whole screen, as a player would. It has its own copy of the
// colors and the layout, so that it shares no slip with the code that draws them.
import extra/tui { Color, Frame, Style }
import ./arch { Line }
import ./picture { Look }

type Seen = stone | cyan_line | yellow_line | red_line | scenery
pub data Cell { glyph: Char, style: Style }

table seen_in_color(color: Color) -> Seen {
  :numbered(246) or :numbered(242) or :numbered(66) => :stone
  :numbered(87)                    => :cyan_line
  :numbered(226)                   => :yellow_line
  :numbered(196) or :numbered(217) => :red_line
  else                             => :scenery
}

fn seen_in_glyph(cell: Cell) -> Seen {
  match cell.glyph {
    '░' | '▒' => :stone
    '●' => if cell.style.color is :yellow { :yellow_line } else { :cyan_line }
    'X' => :red_line
    else => :scenery
  }
}

// What's in the upper or the lower half of a cell.
fn seen_in_pixel(cell: Cell, is_upper: Bool) -> Seen {
  seen_in_color(
    if is_upper and cell.glyph == '▀' { cell.style.color } else { cell.style.background }
  )
}

pub fn cells(frame: Frame) -> List<List<Cell>> {
  frame.runs().map(runs => {
    var row =
      runs.flat_map(run => run.text.char_list().map(glyph => Cell { glyph, style: run.style }))
    row.grow_to(frame.columns, Cell { glyph: ' ', style: Style {} })
    row
  })
}

// What one column of the screen has in the part of it that covers these levels of the picture.
data Patch { seen: Seen, levels: List<Int> }

fn patches(column: [Cell], look: Look, zoom: Int) -> List<Patch> {
  var found = List<Patch>()
  for row, cell in column {
    (upper, lower) = (38 - 2 * row / zoom, 38 - (2 * row + 1) / zoom)
    match look {
      :pixels => {
        found.push(Patch { seen: seen_in_pixel(cell, true), levels: [upper] })
        found.push(Patch { seen: seen_in_pixel(cell, false), levels: [lower] })
      }
      :glyphs => found.push(Patch { seen: seen_in_glyph(cell), levels: [upper, lower] })
    }
  }

  found
}

fn check_column(column: [Patch], x: Int, height_mm: Int) {
  middle_mm = 5 * x * (60 - x)
  stray_mm = (height_mm - middle_mm).abs()
  expected: Seen = if stray_mm > 500 {
    :red_line
  } else if stray_mm > 380 {
    :yellow_line
  } else {
    :cyan_line
  }

  expect column.any(patch => {
    patch.seen == expected and patch.levels.any(level => (level - height_mm / 200).abs() <= 1)
  })

  for patch in column {
    on_stone = patch.levels.count(level => (level - middle_mm / 200).abs() <= 2)
    match patch.seen {
      :scenery => expect on_stone == 0
      :stone => expect on_stone > 0
      :cyan_line | :yellow_line => expect patch.seen == expected and on_stone > 0
      :red_line => expect patch.seen == expected and on_stone < patch.levels.size
    }
  }
}

// Checks that the stone is whole, and that every column shows the line at its height: cyan or
// yellow on the stone where it's inside, and red off the stone where it's outside.
pub fn line_is_honest(frame: Frame, look: Look, line: Line) {
  zoom = min(4, min(frame.columns / 80, (frame.rows - 3) / 21))
  first_column = (frame.columns - 80 * zoom) / 2
  first_row = (frame.rows - 3 - 21 * zoom) / 2 + 2
  screen = cells(frame)
  for across in 0..80 * zoom {
    strip = List.filled_by(21 * zoom, row => screen[first_row + row][first_column + across])
    column = patches(strip, look, zoom)
    x = across / zoom - 10
    if 0 <= x <= 60 {
      check_column(column, x, line.heights[x])
    } else {
      expect column.all(patch => patch.seen is :scenery)
    }
  }
}
