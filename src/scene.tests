import ./ballast { Move }
import ./helpers

// Checks the finished picture: every column shows the line, and it's red and off the stone just
// where the game counts it as outside.
fn check_line_is_honest(current: Game) {
  canvas = paint(current, 40)
  for x in 0..=arch.span {
    var pixels = 0
    for level in picture.bottom..=picture.top {
      ink = canvas.at(x, level)
      if ink is not :line | :tight_line | :loose_line | :flash { continue }
      pixels += 1
      expect bridge_art.is_stone(x, level) == not current.line.is_outside_at(x)
      expect (ink is :loose_line | :flash) == current.line.is_outside_at(x)
    }

    expect pixels > 0
  }
}

test "the line is honest on the tick that it leaves the stone" (seed: Int) {
  check_line_is_honest(helpers.game_in_trouble(seed))
}

test "the line is honest whatever is played" (seed: Int, steps: List<(Move, u8)>) {
  current = helpers.game_after(seed, steps)
  if not current.has_fallen() { check_line_is_honest(current) }
}

test "the line flashes while it's outside" {
  current = helpers.game_in_trouble(1)
  steady = helpers.columns_with(paint(current, 40), :loose_line)
  expect steady.size > 0 and helpers.columns_with(paint(current, 44), :flash) == steady
}

test "the stone is painted just where the line counts as inside" {
  var canvas = Picture.new()
  bridge_art.paint_bridge(edit canvas)
  for x in 0..=arch.span {
    for level in picture.bottom..=picture.top {
      expect (canvas.at(x, level) is :stone | :dark_stone) == bridge_art.is_stone(x, level)
    }
  }
}

test "the line stays in the picture under any wagon" (column: arch.Column, tonnes: u16) {
  var loads = List.filled(arch.span + 1, arch.masonry_kg), canvas = Picture.new()
  loads[column] += 1000 * Int(tonnes)
  bridge_art.paint_line(edit canvas, arch.line_under(loads), false)
  levels = List.filled_by(2 * picture.rows, i => picture.bottom + i)
  for x in 0..=arch.span {
    expect levels.any(level => canvas.at(x, level) is :line | :tight_line | :loose_line)
  }
}

fn glyph_rows(current: Game) -> List<Text> {
  paint(current, 40).to_frame(:glyphs, 1).text().lines().map(row => "{row}")
}

test "a wagon's weight and direction show before it reaches the bridge" (seed: Int) {
  var current = Game.new(seed)
  current.tick()
  wagon = current.traffic.wagons[0]
  label = if wagon.from is :left { "{wagon.tonnes}t»" } else { "«{wagon.tonnes}t" }
  expect glyph_rows(current)[0].trim() == label
}

test "every wagon on the bridge is drawn where it weighs, and no other is" (seed: Int) {
  var current = Game.new(seed)
  while not current.has_fallen() {
    canvas = paint(current, 40)
    for x in 0..=arch.span {
      if current.traffic.kg_at(x) == 0 { continue }

      // The middle of its load may be behind the cart, or the head of another wagon's horse.
      expect canvas.at(x, bridge_art.deck_level + 4) is :cargo | :cart | :horse
    }

    drawn = helpers.columns_with(canvas, :cargo)
    expect drawn.all(x => current.traffic.wagons.any(wagon => (wagon.position() - x).abs() <= 4))
    for _ in 0..50 { current.tick() }
  }
}

test "the numbers on the road account for every bag that's not in the cart" (moves: List<Move>) {
  current = helpers.game_after(1, moves.map(move => (move, u8(0))))
  road = glyph_rows(current)[(picture.top - bridge_art.deck_level) / 2]
  expect road.split('=').filter_map(part => part.to_int()).sum() + current.ballast.carried == 12
}

test "the cart is drawn at its stop" (moves: List<Move>) {
  current = helpers.game_after(1, moves.map(move => (move, u8(0))))
  expect paint(current, 40).at(6 * current.ballast.cart + 2, bridge_art.deck_level + 1)
    is :cart_wheel
}

test "the supports stand until play begins, and are gone before a wagon arrives" {
  expect paint(Game.new(1), 0).at(30, each(0..20)) is :timber
  expect paint(Game.new(1), 30).at(30, each(0..20)) is not :timber
}

test "the collapse leaves a gap, and rubble in the river" (seed: Int) {
  fallen = helpers.fallen_game(seed)
  expect paint(fallen, 900, 0).at(30, 22) is :stone
  wreck = paint(fallen, 960, 60)
  for x in 3..57 {
    // Only a wagon that's still on a bank may hang over the gap.
    for level in 3..=bridge_art.deck_level { expect wreck.at(x, level) is :sky | :star | :hill }
  }

  expect List.filled_by(61, x => wreck.at(x, 0)).count(ink => ink is :stone | :dark_stone) > 10
}

test "a horse waits behind each gate that has a wagon, and the next walks up while it's shut" {
  var current = Game.new(1, 1)
  both_waiting = helpers.columns_with(paint(current, 40), :horse)
  expect both_waiting == [-9, -8, -7, -6, -5, -4, -3, 63, 64, 65, 66, 67, 68, 69]
  expect helpers.columns_with(paint(current, 40), :ready_gate) == [-2, -1, 61, 62]

  // It sets out from where it stood.
  current.open_gate(:left)
  expect helpers.columns_with(paint(current, 40), :horse) == both_waiting
  expect helpers.columns_with(paint(current, 40), :shut_gate) == [-2, -1]
  for _ in 0..120 { current.tick() }
  expect helpers.columns_with(paint(current, 40), :horse).filter(x => not 0 <= x <= 60)
    == both_waiting
  expect helpers.columns_with(paint(current, 40), :shut_gate).is_empty()
}

test "no horse waits on an empty bank, and the endless game has no gates" {
  expect helpers.columns_with(paint(Game.new(1, 2), 40), :horse).all(x => x < 0)
  expect helpers.columns_with(paint(Game.new(1), 40), each(:horse, :ready_gate, :shut_gate))
    .is_empty()
}
