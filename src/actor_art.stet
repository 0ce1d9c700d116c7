// Paints what moves on the road: the wagons, the gates, the cart and the sandbags.
import ./arch
import ./ballast { Ballast }
import ./bridge_art { deck_level }
import ./market { Day }
import ./picture { Ink, Picture }
import ./traffic { Side, Traffic, Wagon }

// The level of whatever stands on the road.
const ground = deck_level + 1

// Sprites face right, and their last row is on the ground. The wagon's weight is at `wagon_center`.
const wagon_center = 4

const wagon_frames: List<List<Text>> = [
  [
    "              hh",
    "             hhhh",
    "wwwwwwwwwwhhhhh",
    " oo   oo  hhhhh",
    " oo   oo  h   h",
  ],
  [
    "              hh",
    "             hhhh",
    "wwwwwwwwwwhhhhh",
    " oo   oo  hhhhh",
    " oo   oo   h h",
  ],
]

// The cart straddles a pile, so that both can be seen.
const cart_center = 3
const cart_sprite: List<Text> = ["cccccc", "c    c", "c    c", "r    r"]

// A gate is tall enough to show above the loaded cart.
const gate_height = 8

table sprite_ink(letter: u8) -> Ink? {
  'h'  => :horse
  'w'  => :timber
  'o'  => :wheel
  'c'  => :cart
  'r'  => :cart_wheel
  else => none
}

// `facing` is 1 for right or -1 for left.
fn stamp(edit canvas: Picture, sprite: [Text], center: Int, x: Int, facing: Int) {
  for row, letters in sprite {
    for i, letter in letters.bytes {
      if sprite_ink(letter) is some(ink) {
        canvas.set(x + (i - center) * facing, ground + sprite.size - 1 - row, ink)
      }
    }
  }
}

// A heavier wagon is stacked higher.
fn paint_horse_and_load(edit canvas: Picture, wagon: Wagon) {
  x = wagon.position()
  stamp(
    edit canvas,
    wagon_frames[x.floor_mod(2)],
    wagon_center,
    x,
    if wagon.from is :left { 1 } else { -1 },
  )
  layers = min(1 + wagon.tonnes / 3, 5)
  for layer in 0..layers {
    reach = if layer == layers - 1 { 3 } else { 4 }
    for dx in -reach..=reach { canvas.set(x + dx, ground + 3 + layer, :cargo) }
  }
}

pub fn paint_wagon(edit canvas: Picture, wagon: Wagon) {
  paint_horse_and_load(edit canvas, wagon)

  // Its weight shows at the edge of the picture before it comes into sight.
  if not wagon.has_crossed() {
    text = if wagon.from is :left { "{wagon.tonnes}t»" } else { "«{wagon.tonnes}t" }
    canvas.label(wagon.position().clamp(picture.left + 2, picture.right - 2), picture.top, text)
  }
}

// Each gate stands just ahead of its first horse, who walks up to it while it's shut.
pub fn paint_gates(edit canvas: Picture, day: Day, road: Traffic) {
  for side in Side.all {
    ticks_shut = market.ticks_until_ready(side, road)
    if market.waiting(day, side, road).first() is some(tonnes) {
      short_by = market.approach + ticks_shut.ceil_div(market.pace)
      paint_horse_and_load(edit canvas, Wagon { tonnes, from: side, pace: market.pace, short_by })
    }

    for x in if side is :left { [-2, -1] } else { [arch.span + 1, arch.span + 2] } {
      for level in ground..ground + gate_height {
        canvas.set(x, level, if ticks_shut == 0 { :ready_gate } else { :shut_gate })
      }
    }
  }
}

// Bags are two pixels wide, and alternate in color so that they can be counted.
fn paint_bags(edit canvas: Picture, count: Int, per_row: Int, left: Int, level: Int) {
  for bag in 0..count {
    (row, place) = (bag / per_row, bag % per_row)
    ink: Ink = if (row + place) % 2 == 0 { :bag } else { :dark_bag }
    for dx in 0..2 { canvas.set(left + 2 * place + dx, level + row, ink) }
  }
}

pub fn paint_ballast(edit canvas: Picture, state: Ballast) {
  for stop in 0..=ballast.last_stop {
    x = ballast.column_of(stop)
    paint_bags(edit canvas, state.piles[stop], per_row: 2, left: x - 2, level: ground)
    if state.piles[stop] > 0 { canvas.label(x, deck_level, "{state.piles[stop]}") }
  }

  cart_x = ballast.column_of(state.cart)
  stamp(edit canvas, cart_sprite, cart_center, cart_x, 1)
  paint_bags(
    edit canvas,
    state.carried,
    per_row: 3,
    left: cart_x - cart_center,
    level: ground + cart_sprite.size,
  )
}
