fn bridge_with(extra: [(Column, u16)]) -> Loads {
  var loads = List.filled(span + 1, masonry_kg)
  for (column, kg) in extra { loads[column] += kg }
  loads
}

// The textbook formula for a point load on a beam, added up in floats.
fn model_heights(loads: Loads) -> List<F64> {
  moments = List.filled_by(61, x => {
    var moment = 0.0
    for at, kg in loads { moment += F64(kg * min(x, at) * (60 - max(x, at))) / 60.0 }
    moment
  })

  parabola = List.filled_by(61, x => 4500.0 * (1.0 - (F64(x - 30) / 30.0).powi(2)))
  moments.map(moment => moment * parabola.sum() / moments.sum())
}

test "the line of an empty bridge runs along the middle of the stone" {
  line = line_under(bridge_with([]))
  expect line.offset_mm(each(0..=span)) == 0 and line.thrust_kg == 6000
}

test "a load lifts the line under itself, and makes it sag on the far side" {
  line = line_under(bridge_with([(15, 6000)]))
  expect line.offset_mm(15) > half_depth_mm and line.offset_mm(45) < 0
  expect line.is_outside()
}

test "weight on the far side bends the line back inside" {
  expect not line_under(bridge_with([(15, 6000), (45, 4000)])).is_outside()
}

test "weight on a bank does nothing" {
  loaded = line_under(bridge_with([(0, 9000), (span, 2000)]))
  bare = line_under(bridge_with([]))
  expect loaded.heights == bare.heights and loaded.thrust_kg == bare.thrust_kg
}

test "the edge of the stone is inside, and a millimeter past it is outside" {
  var heights = List.filled_by(span + 1, x => middle_mm(x))
  offset = each(-501, -500, 500, 501)
  heights[each(0, 1, 30, span)] += offset
  expect Line { heights, thrust_kg: 1 }.is_outside() == (offset.abs() == 501)
}

test "the line is within two millimeters of the textbook's" (extra: List<(Column, u16)>) {
  loads = bridge_with(extra)
  line = line_under(loads)
  for x, height in model_heights(loads) { expect F64(line.heights[x]).is_near(height, 2.0) }
}
