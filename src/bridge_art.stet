// Paints the valley, the bridge and the line of thrust.
import ./arch { Column, Line, span }
import ./ballast
import ./picture { Ink, Picture }

// The top of the road.
pub const deck_level = 28

const pixel_mm = arch.column_mm
pub const water_level = -1

// The stone is five pixels deep: a middle one, and this many on each side.
const half_depth = 2

// Beyond this offset the line changes color, as a hint that it's near the edge.
const tight_mm = 380

fn middle_level(column: Column) -> Int { arch.middle_mm(column).floor_div(pixel_mm) }

pub fn is_stone(column: Column, level: Int) -> Bool {
  (level - middle_level(column)).abs() <= half_depth
}

// The pixel that shows the line in this column. Rounding could put it on the wrong side of the
// stone's edge, and then it's moved by one pixel, so that the player sees what the game judges.
pub fn line_level(line: Line, column: Column) -> Int {
  claim is_stone(column, result) == not line.is_outside_at(column)
  claim -1 <= result - line.heights[column].floor_div(200) <= 1

  level = line.heights[column].floor_div(pixel_mm)
  middle = middle_level(column)
  if not line.is_outside_at(column) { return level.clamp(middle - half_depth, middle + half_depth) }
  if line.offset_mm(column) > 0 {
    max(level, middle + half_depth + 1)
  } else {
    min(level, middle - half_depth - 1)
  }
}

// A repeatable scatter, for stars and the grain of the rock.
fn noise(x: Int, level: Int) -> Int {
  (x * x * 7 + x * level * 13 + level * level * 29).floor_mod(53)
}

fn valley_ink(x: Int, level: Int, ticks: Size) -> Ink {
  if not 0 <= x <= span and level <= deck_level {
    if level >= deck_level - 1 { return :road }
    return if noise(x / 2, level) < 18 { :dark_rock } else { :rock }
  }

  if level <= water_level {
    return if (x + 5 * level + ticks / 8).floor_mod(11) < 2 { :ripple } else { :water }
  }

  hill_top = 7.0 + 2.5 * (F64(x) / 7.0).sin() + 1.5 * (F64(x) / 3.1).cos()
  if F64(level) < hill_top { return :hill }
  if level > 12 and noise(x + 40, level) == 5 and x % 2 == 0 { :star } else { :sky }
}

pub fn paint_valley(edit canvas: Picture, ticks: Size) {
  for level in picture.bottom..=picture.top {
    for x in picture.left..=picture.right { canvas.set(x, level, valley_ink(x, level, ticks)) }
  }
}

// The timber frame that the arch was built on.
pub fn paint_supports(edit canvas: Picture) {
  for x in 1..span {
    underside = middle_level(x) - half_depth - 1
    for level in 0..=underside {
      is_brace = ((x - span / 2).abs() + level) % 10 == 0
      if level == underside or level == 10 or x % 10 == 0 or is_brace {
        canvas.set(x, level, :timber)
      }
    }
  }
}

// What's left of the arch, heaped in the river.
pub fn paint_rubble(edit canvas: Picture, x: Column) {
  for level in water_level..water_level + noise(x / 3, 1) % 4 {
    canvas.set(x, level, if x / 3 % 2 == 0 { :stone } else { :dark_stone })
  }
}

// The road, a post under each of the cart's stops, and the stones of the arch.
pub fn paint_bridge(edit canvas: Picture) {
  for stop in 0..=ballast.last_stop {
    x = ballast.column_of(stop)
    for level in middle_level(x)..deck_level { canvas.set(x, level, :post) }
  }

  for x in 0..=span {
    for level in deck_level - 1..=deck_level { canvas.set(x, level, :road) }
    for depth in -half_depth..=half_depth {
      canvas.set(x, middle_level(x) + depth, stone_ink(x, depth))
    }
  }
}

// The joints lean toward the center of the arch, like those between wedges.
fn stone_ink(x: Column, depth: Int) -> Ink {
  from_keystone = (x - span / 2).abs()
  leaning = from_keystone - depth * from_keystone / 40
  if (leaning + 2) / 4 % 2 == 0 { :stone } else { :dark_stone }
}

fn line_ink(line: Line, column: Column, is_flashing: Bool) -> Ink {
  if line.is_outside_at(column) {
    return if is_flashing { :flash } else { :loose_line }
  }

  if line.offset_mm(column).abs() > tight_mm { :tight_line } else { :line }
}

// Says that a pixel shows the line, and that it's off the stone and red just if the line is
// outside.
pub spec fn shows_line(canvas: Picture, line: Line, x: Column, level: Int) -> Bool {
  picture.bottom <= level <= picture.top
    and is_stone(x, level) == not line.is_outside_at(x)
    and if line.is_outside_at(x) {
      canvas.at(x, level) is :loose_line | :flash
    } else {
      canvas.at(x, level) is :line | :tight_line
    }
}

// Paint this last, so that nothing hides it.
pub fn paint_line(edit canvas: Picture, line: Line, is_flashing: Bool) {
  proved require arch.is_in_sight(line)

  claim every x in 0..=span { shows_line(canvas, line, x, line_level(line, x)) }

  for x in 0..span + 1 {
    level = line_level(line, x)
    for beside in [level - 1, level + 1] {
      if is_stone(x, beside) { canvas.set(x, beside, :glow) }
    }

    // Where it's steep, it's drawn down to meet its neighbor, but never across the stone's edge.
    lower_neighbor = min(line_level(line, max(x - 1, 0)), line_level(line, min(x + 1, span)))
    for joined in min(lower_neighbor + 1, level)..level + 1 {
      invariant every done in 0..x { shows_line(canvas, line, done, line_level(line, done)) }
      invariant if joined > level { shows_line(canvas, line, x, level) }

      if is_stone(x, joined) == is_stone(x, level) {
        canvas.set(x, joined, line_ink(line, x, is_flashing))
      }
    }
  }
}
