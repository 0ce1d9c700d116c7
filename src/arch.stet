// The shape of the arch, and the line of thrust that a set of loads sends through it.
//
// Places along the bridge are columns, from 0 on the left bank to `span` on the right. Heights are
// in millimeters above the two points where the arch meets the banks. Weights are in kilograms.
part proofs/arch

pub const span = 60
pub const column_mm = 200

// How far the stone reaches above and below its middle.
pub const half_depth_mm = 500

// The weight of the bridge itself, in each column.
pub const masonry_kg = 300

pub type Column = Int where 0 <= it <= span

// The weight in each column.
pub type Loads = List<Int> where it.size == span + 1

type Thrust = Int where it > 0

// The height of the middle of the stone. It's a parabola, which is the shape that an even load
// follows, so the line of an empty bridge runs exactly along it.
pub fn middle_mm(column: Column) -> Int { 5 * column * (span - column) }

pub type Line {
  pub readonly heights: List<Int>,
  pub readonly thrust_kg: Thrust,                  // how hard the arch pushes the banks apart
  moments: ProofOnly<List<Int>> = proof_only([]),  // what the heights were scaled and rounded from
} where heights.size == span + 1

// Returns the bending moment in each column of a straight beam that rests on the two banks, in
// kilogram-columns times `span`, which keeps it a whole number.
fn beam_moments(loads: Loads) -> List<Int> {
  claim result.size == span + 1 and result[0] == 0 and result[span] == 0
  claim every x in 1..span {
    2 * result[x] - result[x - 1] - result[x + 1] == span * loads[x]
  }

  // First the moment, about each column, of the loads between it and the left bank.
  var hanging = List.filled(span + 1, 0)
  for x in 1..span {
    invariant every i in 1..x { hanging[i + 1] == 2 * hanging[i] - hanging[i - 1] + loads[i] }

    hanging[x + 1] = 2 * hanging[x] - hanging[x - 1] + loads[x]
  }

  // The left bank pushes up just hard enough to leave no moment at the right one.
  List.filled_by(span + 1, x => x * hanging[span] - span * hanging[x])
}

// Says that the line is rounded, by less than a millimeter, from one that holds up exactly
// `load_kg` at column x. The same exact line serves every column, so the errors can't add up.
pub spec fn carries_exactly(line: Line, x: Int, load_kg: Int) -> Bool {
  divisor = span * line.thrust_kg
  line.moments.size == span + 1
    and line.moments[0] == 0
    and line.moments[span] == 0
    and 2 * line.moments[x] - line.moments[x - 1] - line.moments[x + 1] == span * load_kg
    and 0 <= line.moments[x] * column_mm - line.heights[x] * divisor < divisor
}

// Says that the line is on average within a millimeter of the middle of the stone, whose 61 heights
// add up to 179,950. Without this, even a flat line would carry any loads, given enough thrust.
pub spec fn is_centered(line: Line) -> Bool { -61 <= line.heights.sum() - 179_950 <= 61 }

// Says that the line never dips below the feet of the arch, or rises over six meters above them.
pub spec fn is_in_sight(line: Line) -> Bool {
  every height in line.heights { 0 <= height <= 6000 }
}

// A line of thrust is a beam's bending moment divided by the thrust, and any thrust balances the
// loads. This takes the one that makes the line as high, on average, as the middle of the stone.
pub fn line_under(loads: Loads) -> Line {
  proved require every kg in loads { kg >= masonry_kg }

  claim result.heights[0] == 0 and result.heights[span] == 0
  claim every x in 1..span { carries_exactly(result, x, loads[x]) }
  claim is_centered(result) and is_in_sight(result)

  moments = beam_moments(loads)
  middles = List.filled_by(span + 1, x => middle_mm(x))
  proof total_of_middles(middles, span + 1)
  proof at_least_the_bare_arch(moments, middles)
  thrust_kg: Thrust = moments.sum() * column_mm / (span * middles.sum())
  prove thrust_kg >= 6000  // That's the bare arch's, so rounding it down hardly lifts the line.
  heights = moments.map(moment => (moment * column_mm).floor_div(span * thrust_kg))
  proof scaled_to_the_stone(moments, thrust_kg, heights)
  Line { heights, thrust_kg, moments: proof_only(moments) }
}

// How far the line is above the middle of the stone. It's negative where the line sags.
pub fn Line.offset_mm(self, column: Column) -> Int { @heights[column] - middle_mm(column) }

// A line that only touches the edge is still inside.
pub fn Line.is_outside_at(self, column: Column) -> Bool {
  claim result == not (middle_mm(column) - 500 <= @heights[column] <= middle_mm(column) + 500)

  @offset_mm(column).abs() > half_depth_mm
}

pub fn Line.is_outside(self) -> Bool {
  claim result == any column in 0..=span { @is_outside_at(column) }

  for column in 0..span + 1 {
    if @is_outside_at(column) { return true }
  }

  false
}
