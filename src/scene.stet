// Paints a game.
import ./actor_art
import ./bridge_art
import ./game { Game }
import ./picture { Picture }

// `ticks` is the time since the supports came out.
pub fn paint(current: Game, ticks: Size) -> Picture {
  var canvas = Picture.new()
  bridge_art.paint_valley(edit canvas, ticks)
  bridge_art.paint_bridge(edit canvas)
  actor_art.paint_traffic(edit canvas, current.traffic)
  actor_art.paint_ballast(edit canvas, current.ballast)
  bridge_art.paint_line(edit canvas, current.line, is_flashing: ticks / 4 % 2 == 1)
  canvas
}
