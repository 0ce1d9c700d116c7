// A grid of square pixels, and how it's shown in a terminal's cells, which are two pixels tall.
//
// A pixel's x is a column of the bridge, and its level counts up from the feet of the arch.
import extra/tui { Color, Frame, Style }

pub const width = 80
pub const rows = 21
pub const left = -10
pub const right = left + width - 1
pub const top = 38
pub const bottom = top - 2 * rows + 1

// `shade` is one of the 256 indexed colors. A terminal without those gets `glyph` in `tint`, and a
// cell there shows whichever of its two inks comes later in this table.
pub table Ink | shade: u8 | glyph: Str | tint: Color {
  blank       | 233       | " "        | :usual
  sky         | 17        | " "        | :usual
  hill        | 234       | " "        | :usual
  star        | 60        | " "        | :usual
  water       | 24        | "~"        | :blue
  ripple      | 31        | "-"        | :blue
  rock        | 237       | ":"        | :usual
  dark_rock   | 236       | "."        | :usual
  post        | 238       | "|"        | :usual
  timber      | 130       | "+"        | :yellow
  road        | 239       | "="        | :usual
  stone       | 246       | "░"        | :usual
  dark_stone  | 242       | "▒"        | :usual
  glow        | 66        | "░"        | :usual
  ready_gate  | 40        | "║"        | :green
  shut_gate   | 172       | "╬"        | :yellow
  horse       | 95        | "m"        | :usual
  wheel       | 137       | "O"        | :usual
  cargo       | 94        | "#"        | :usual
  cart        | 207       | "█"        | :magenta
  cart_wheel  | 255       | "o"        | :magenta
  bag         | 223       | "8"        | :yellow
  dark_bag    | 179       | "8"        | :yellow
  line        | 87        | "●"        | :cyan
  tight_line  | 226       | "●"        | :yellow
  loose_line  | 196       | "X"        | :red
  flash       | 217       | "X"        | :red
}

pub fn Ink.is_line(self) -> Bool { self is :line | :tight_line | :loose_line | :flash }

// Whether the terminal has 256 colors.
pub type Look = pixels | glyphs

// Each key repaints the picture, so a larger one would let keys hold up the clock.
pub const max_zoom = 4
pub type Zoom = Int where 1 <= it <= max_zoom

// Its color is the upper pixel's, and its background the lower's. Runs are cut from a whole row.
const half_block = "▀"
const half_blocks = half_block.repeat(width * max_zoom)

type Label { x: Int, level: Int, text: Text }

pub type Picture { inks: List<Ink>, labels: List<Label> = [] }
  claim @inks.size == width * 2 * rows

pub fn Picture.new() -> Picture { Picture { inks: List.filled(width * 2 * rows, Ink.blank) } }

// Whatever falls outside the picture is left out.
pub fn Picture.set(edit self, x: Int, level: Int, ink: Ink) {
  claim every other_x in left..=right {
    every other_level in bottom..=top {
      @at(other_x, other_level)
        == if other_x == x and other_level == level {
          ink
        } else {
          (old self).at(other_x, other_level)
        }
    }
  }

  if left <= x <= right and bottom <= level <= top { @inks[(top - level) * width + x - left] = ink }
}

pub fn Picture.at(self, x: Int, level: Int) -> Ink { @inks[(top - level) * width + x - left] }

// Centers a word on a pixel, or moves it right if that would touch another. It never hides the line
// of thrust.
pub fn Picture.label(edit self, x: Int, level: Int, take text: Text) {
  @labels.push(Label { x, level, text })
}

spec fn is_in_square(place: Int, pixel: Int, zoom: Int) -> Bool {
  pixel * zoom <= place < (pixel + 1) * zoom
}

// The upper and lower ink of a cell.
fn Picture.cell(self, column: Int, row: Int, zoom: Zoom) -> (Ink, Ink) {
  // Each pixel fills a square that's `zoom` columns wide and `zoom` half rows tall.
  claim every x in left..=right {
    every level in bottom..=top {
      if is_in_square(column, x - left, zoom) {
        (if is_in_square(2 * row, top - level, zoom) { result.0 == @at(x, level) })
          and (if is_in_square(2 * row + 1, top - level, zoom) { result.1 == @at(x, level) })
      }
    }
  }

  x = left + column / zoom
  (@at(x, top - 2 * row / zoom), @at(x, top - (2 * row + 1) / zoom))
}

pub fn Picture.to_frame(self, look: Look, zoom: Zoom) -> Frame {
  var frame = Frame.new((width * zoom, rows * zoom))
  for row in 0..frame.rows {
    // Cells that are alike share a `put`, since a development build checks every row at each one.
    var start = 0
    while start < frame.columns {
      inks = @cell(start, row, zoom)
      var end = start + zoom
      while end < frame.columns and @cell(end, row, zoom) == inks { end += zoom }
      put_cells(edit frame, start, row, end - start, inks, look)
      start = end
    }
  }

  @put_labels(edit frame, look, zoom)
  frame
}

fn put_cells(edit frame: Frame, first: Int, row: Int, count: Size, inks: (Ink, Ink), look: Look) {
  (upper, lower) = inks
  match look {
    :pixels => {
      style = Style { color: :numbered(upper.shade), background: :numbered(lower.shade) }
      frame.put(first, row, half_blocks[..count * half_block.size], style)
    }
    :glyphs => {
      ink = if Int(upper) > Int(lower) { upper } else { lower }
      frame.put(first, row, ink.glyph.repeat(count), Style { color: ink.tint, bold: ink.is_line() })
    }
  }
}

fn Picture.put_labels(self, edit frame: Frame, look: Look, zoom: Zoom) {
  var first_free = Map<Int, Int>()  // in each row that has a label so far
  for label in @labels.sorted_by(label => label.x) {
    row = (top - label.level) * zoom / 2
    centered = (label.x - left) * zoom + zoom / 2 - label.text.char_count() / 2
    first = max(centered, first_free.get(row) else centered)
    first_free[row] = first + label.text.char_count() + 1
    @put_word(edit frame, first, row, label.text, look, zoom)
  }
}

fn Picture.put_word(
  self,
  edit frame: Frame,
  first: Int,
  row: Int,
  word: Str,
  look: Look,
  zoom: Zoom,
) {
  for i, letter in word.char_list() {
    if not 0 <= first + i < frame.columns { continue }
    (upper, lower) = @cell(first + i, row, zoom)
    if upper.is_line() or lower.is_line() { continue }
    style = match look {
      :pixels => Style { color: :numbered(231), background: :numbered(upper.shade), bold: true }
      :glyphs => Style { bold: true }
    }

    frame.put(first + i, row, "{letter}", style)
  }
}
