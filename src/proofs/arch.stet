// Why the line is centered on the stone, and stays in sight, under any loads.
part of arch

// Weight only ever bends a beam's moments downward, between zeros at the two banks.
spec fn is_hump(values: [Int]) -> Bool {
  values.size == 61
    and values[0] == 0
    and values[60] == 0
    and every x in 1..60 { 2 * values[x] >= values[x - 1] + values[x + 1] }
}

// A hump lies above the straight line from its left end to column x, so it covers that triangle.
proof fn covers_left(values: [Int], x: Int) {
  require is_hump(values), 0 <= x <= 60
  claim if x < 60 { (x + 1) * values[x] >= x * values[x + 1] }
  claim 2 * values[..x].sum() + values[x] >= x * values[x]
  decreases x

  if x > 0 { covers_left(values, x - 1) }
}

proof fn covers_right(values: [Int], x: Int) {
  require is_hump(values), 0 <= x <= 60
  claim if x > 0 { (61 - x) * values[x] >= (60 - x) * values[x - 1] }
  claim 2 * values[x..].sum() - values[x] >= (60 - x) * values[x]
  decreases 60 - x

  if x < 60 { covers_right(values, x + 1) }
}

// So a hump is nowhere negative, and nowhere more than about twice its average.
proof fn hump_is_bounded(values: [Int], x: Int) {
  require is_hump(values), 0 <= x <= 60
  claim 0 <= 30 * values[x] <= values.sum()

  covers_left(values, x)
  if x < 60 { covers_right(values, x + 1) }
}

spec fn are_middles(values: [Int]) -> Bool {
  values.size == 61 and every x in 0..61 { values[x] == 5 * x * (60 - x) }
}

proof fn total_of_middles(middles: [Int], n: Int) {
  require are_middles(middles), 0 <= n <= 61
  claim 6 * middles[..n].sum() == 5 * n * (n - 1) * (181 - 2 * n)
  decreases n

  if n > 0 { total_of_middles(middles, n - 1) }
}

// The stones alone make moments of 1,800 times their middles, and any other loads add a hump.
proof fn at_least_the_bare_arch(moments: [Int], middles: [Int]) {
  require are_middles(middles), is_hump(moments)
  require every x in 1..60 { 2 * moments[x] - moments[x - 1] - moments[x + 1] >= 60 * 300 }
  claim moments.sum() >= 1800 * middles.sum()

  added = range_list(0, 61).map(x => moments[x] - 1800 * middles[x])
  hump_is_bounded(added, 0)
}

spec fn are_scaled(moments: [Int], divisor: Int, heights: [Int]) -> Bool {
  heights.size == moments.size
    and every x in 0..moments.size { 0 <= 200 * moments[x] - heights[x] * divisor < divisor }
}

// Rounding down loses less than a millimeter in each column.
proof fn rounding_adds_up(moments: [Int], divisor: Int, heights: [Int], n: Int) {
  require are_scaled(moments, divisor, heights), 0 <= n <= moments.size
  claim 0 <= 200 * moments[..n].sum() - heights[..n].sum() * divisor <= n * divisor
  decreases n

  if n > 0 { rounding_adds_up(moments, divisor, heights, n - 1) }
}

proof fn scaled_to_the_stone(moments: [Int], thrust: Int, heights: [Int]) {
  require is_hump(moments), are_scaled(moments, 60 * thrust, heights), thrust >= 6000
  require 0 <= 200 * moments.sum() - thrust * 60 * 179_950 < 60 * 179_950
  claim -61 <= heights.sum() - 179_950 <= 61
  claim every x in 0..61 { 0 <= heights[x] <= 6000 } by { hump_is_bounded(moments, x) }

  rounding_adds_up(moments, 60 * thrust, heights, 61)
}
