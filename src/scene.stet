// Paints a game, from the fall of the supports to the fall of the arch.
import ./actor_art
import ./arch { span }
import ./bridge_art
import ./game { Game }
import ./picture { Picture }

// About how long a stone takes to reach the river.
const rubble_ticks = 18

// `ticks` is the time since the supports came out, and `ticks_fallen` the time since the collapse.
pub fn paint(current: Game, ticks: Size, ticks_fallen: Size = 0) -> Picture {
  // While the arch stands, nothing hides the line in any column.
  claim if not current.has_fallen() {
    every x in 0..=span {
      bridge_art.shows_line(result, current.line, x, bridge_art.line_level(current.line, x))
    }
  }

  var canvas = Picture.new(), supports = Picture.new()
  bridge_art.paint_valley(edit canvas, ticks)
  bridge_art.paint_supports(edit supports)
  paint_falling(edit canvas, supports, x => ticks - (x - span / 2).abs() / 10)

  if current.day is some(day) { actor_art.paint_gates(edit canvas, day, current.traffic) }
  if current.has_fallen() {
    paint_collapse(edit canvas, current, ticks_fallen)
  } else {
    bridge_art.paint_bridge(edit canvas)
    for wagon in current.traffic.wagons { actor_art.paint_wagon(edit canvas, wagon) }
    actor_art.paint_ballast(edit canvas, current.ballast)
    is_flashing = ticks / 4 % 2 == 1 and not current.has_ended()
    bridge_art.paint_line(edit canvas, current.line, is_flashing)
  }

  canvas
}

fn paint_collapse(edit canvas: Picture, current: Game, ticks: Size) {
  strays = List.filled_by(span + 1, x => current.line.offset_mm(x).abs())
  hinge = strays.find_max_by(stray => stray) else panic("the span has columns")
  var wreck = Picture.new()
  bridge_art.paint_bridge(edit wreck)
  actor_art.paint_ballast(edit wreck, current.ballast)
  paint_falling(edit canvas, wreck, x => ticks_falling_at(x, hinge, ticks))

  // A wagon falls in one piece, with the slab that it's on.
  for wagon in current.traffic.wagons {
    var layer = Picture.new()
    actor_art.paint_wagon(edit layer, wagon)
    paint_falling(edit canvas, layer, _ => ticks_falling_at(wagon.position(), hinge, ticks))
  }

  for x in 0..=span {
    if ticks_falling_at(x, hinge, ticks) >= rubble_ticks { bridge_art.paint_rubble(edit canvas, x) }
  }
}

// The bridge goes in slabs, starting at the hinge, where the line was farthest out. Its ends stay.
fn ticks_falling_at(x: Int, hinge: Int, ticks: Size) -> Int {
  if not 3 <= x < span - 3 { return 0 }
  slabs_away = ((x + 3) / 6 - (hinge + 3) / 6).abs()
  ticks - 2 * slabs_away
}

// Copies what's painted on `layer`, with each column as far down as it has had time to fall. The
// river swallows whatever falls into it.
fn paint_falling(edit canvas: Picture, layer: Picture, ticks_falling: fn(Int) -> Int) {
  for x in picture.left..=picture.right {
    distance = max(ticks_falling(x), 0).pow(2) / 14
    for level in picture.bottom..=picture.top {
      ink = layer.at(x, level)
      is_sunk = distance > 0 and level - distance <= bridge_art.water_level
      if ink is not :blank and not is_sunk { canvas.set(x, level - distance, ink) }
    }
  }
}
