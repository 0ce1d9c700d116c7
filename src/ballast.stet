// The player's cart and the sandbags.
import ./arch { Column }

pub const bag_count = 12
pub const bag_kg = 1000
pub const cart_kg = 1000
pub const cart_capacity = 3

// The cart halts at evenly spaced stops. The first and the last are on the banks.
pub const last_stop = 10
const columns_per_stop = arch.span / last_stop

pub type Stop = Int where 0 <= it <= last_stop
pub type Move = left | right | drop | lift

pub fn column_of(stop: Stop) -> Column { stop * columns_per_stop }

pub type Ballast {
  pub readonly cart: Stop,
  pub readonly carried: Int,
  pub readonly piles: List<Int>,  // the number of bags at each stop
} where piles.size == last_stop + 1
  // Sandbags are never created or lost.
  claim @carried + @piles.sum() == bag_count
  claim 0 <= @carried <= cart_capacity and every pile in @piles { pile >= 0 }

// The cart starts in the middle with two bags, and the others are on the banks.
pub fn Ballast.new() -> Ballast {
  Ballast { cart: 5, carried: 2, piles: [5, 0, 0, 0, 0, 0, 0, 0, 0, 0, 5] }
}

pub fn Ballast.allows(self, move: Move) -> Bool {
  match move {
    :left => @cart > 0
    :right => @cart < last_stop
    :drop => @carried > 0
    :lift => @carried < cart_capacity and @piles[@cart] > 0
  }
}

// A move that isn't allowed does nothing.
pub fn Ballast.apply(edit self, move: Move) {
  // Bags pass only between the cart and the pile where it stands.
  claim every stop in 0..=last_stop {
    if stop != old @cart or move is :left | :right { @piles[stop] == (old @piles)[stop] }
  }

  // Each move goes one stop or shifts one bag, whenever there's a stop to go to or a bag to shift.
  claim @cart == match move {
    :left => max(old @cart - 1, 0)
    :right => min(old @cart + 1, 10)
    :drop | :lift => old @cart
  }

  claim @carried == match move {
    :drop => max(old @carried - 1, 0)
    :lift => min(old @carried + min((old @piles)[old @cart], 1), 3)
    :left | :right => old @carried
  }

  if not @allows(move) { return }
  match move {
    :left => @cart -= 1
    :right => @cart += 1
    :drop => {
      @carried -= 1
      @piles[@cart] += 1
    }
    :lift => {
      @piles[@cart] -= 1
      @carried += 1
    }
  }
}

pub fn Ballast.kg_at(self, column: Column) -> Int {
  if column % columns_per_stop != 0 { return 0 }
  stop = column / columns_per_stop
  loaded_cart_kg = if stop == @cart { cart_kg + @carried * bag_kg } else { 0 }
  @piles[stop] * bag_kg + loaded_cart_kg
}
