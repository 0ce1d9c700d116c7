import ./ballast { Move }
import ./helpers { columns_with }
import ./traffic { Side, Traffic }

test "a wagon's load and wheels are centered where it weighs, and its horse leads" {
  from = each(Side.all)
  tonnes = each(2, 30)
  var road = Traffic.new()
  road.admit(tonnes, from, 1)
  for _ in 0..traffic.approach { road.tick() }
  for rolled in 0..=60 {
    x = if from is :left { rolled } else { 60 - rolled }
    expect road.kg_at(x) == 1000 * tonnes
    var canvas = Picture.new()
    paint_wagon(edit canvas, road.wagons[0])

    cargo = columns_with(canvas, :cargo)
    expect cargo.has(x) and cargo.sum() == x * cargo.size
    expect columns_with(canvas, :wheel) == [x - 3, x - 2, x + 2, x + 3]
    horse = columns_with(canvas, :horse)
    expect horse.size > 0 and horse.all(column => (column > x) == (from is :left))
    road.tick()
  }
}

fn cargo_height(tonnes: Int) -> Int {
  var canvas = Picture.new()
  paint_wagon(edit canvas, Wagon { tonnes, from: :left, pace: 1, ticks: traffic.approach })
  List.filled_by(10, i => canvas.at(0, ground + i)).count(ink => ink is :cargo)
}

test "a heavier wagon is stacked higher" {
  expect 0 < cargo_height(2) < cargo_height(5) < cargo_height(12)
}

test "a wagon's weight shows above it until it has crossed" {
  from = each(Side.all)
  rolled = each(0, 13, 59, 60)
  var canvas = Picture.new()
  paint_wagon(edit canvas, Wagon { tonnes: 7, from, pace: 1, ticks: traffic.approach + rolled })
  row = canvas.to_frame(:glyphs, 1).text().lines()[0].char_list()

  // The middle one of its three characters is in the wagon's column.
  middle = row.find(if from is :left { 't' } else { '7' }).map(at => at + picture.left)
  expect middle == if rolled == 60 { none } else if from is :left { rolled } else { 60 - rolled }
}

// The bags within three columns of a stop, each of which is two pixels.
fn bags_near(canvas: Picture, stop: Int) -> Int {
  var pixels = 0
  for x in 6 * stop - 3..6 * stop + 3 {
    for level in ground..=picture.top {
      if canvas.at(x, level) is :bag | :dark_bag { pixels += 1 }
    }
  }

  pixels / 2
}

test "each bag is drawn at the stop where it weighs" (moves: List<Move>) {
  var state = Ballast.new(), canvas = Picture.new()
  for move in moves { state.apply(move) }
  paint_ballast(edit canvas, state)
  for stop, pile in state.piles {
    if stop != state.cart {
      expect bags_near(canvas, stop) == pile
    } else if pile <= 6 {  // The cart hides part of a taller pile.
      expect bags_near(canvas, stop) == pile + state.carried
    }
  }

  expect columns_with(canvas, :cart_wheel) == [6 * state.cart - 3, 6 * state.cart + 2]
}

test "a pile's number is under it" (moves: List<Move>) {
  var state = Ballast.new(), canvas = Picture.new()
  for move in moves { state.apply(move) }
  paint_ballast(edit canvas, state)
  road = canvas.to_frame(:glyphs, 1).text().lines()[(picture.top - deck_level) / 2].pad_end(80)
  for stop, pile in state.piles {
    at = 6 * stop - picture.left
    expect road[at - 1..at + 1].trim() == if pile == 0 { "" } else { "{pile}" }
  }
}

test "both weights can be read as two wagons pass" {
  var canvas = Picture.new()
  paint_wagon(edit canvas, Wagon { tonnes: 8, from: :right, pace: 1, ticks: traffic.approach + 30 })
  paint_wagon(edit canvas, Wagon { tonnes: 2, from: :left, pace: 1, ticks: traffic.approach + 32 })
  expect canvas.to_frame(:glyphs, 1).text().lines()[0].words().list() == ["«8t", "2t»"]
}

// How far a wagon has come, while it's on the bridge, or from when it sets out.
type OnBridge = Int where traffic.approach <= it < traffic.approach + 60
type OnItsWay = Int where 0 <= it < traffic.approach + 60
type Weight = Int where 1 <= it <= 999

test "the weights at the top are those of the wagons, wherever the two are" (
  first: (Weight, Side, OnBridge),
  second: (Weight, Side, OnItsWay),
) {
  var canvas = Picture.new(), expected = List<Text>()
  for (tonnes, from, ticks) in [second, first] {
    paint_wagon(edit canvas, Wagon { tonnes, from, pace: 1, ticks })
    expected.push(if from is :left { "{tonnes}t»" } else { "«{tonnes}t" })
  }

  row = canvas.to_frame(:glyphs, 1).text().lines()[0].words().map(word => "{word}")
  expect row.sorted() == expected.sorted()
}
