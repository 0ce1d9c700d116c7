fn first_wagons(seed: Int, count: Int) -> List<Wagon> {
  var timetable = Timetable.new(seed), wagons = List<Wagon>()
  while wagons.size < count {
    if timetable.tick() is some(wagon) { wagons.push(wagon) }
  }

  wagons
}

test "traffic is already arriving when the game starts" (seed: Int) {
  var timetable = Timetable.new(seed)
  expect timetable.tick() is not none
  expect timetable.tick() is none
}

test "wagons start light and get heavier" (seed: Int) {
  wagons = first_wagons(seed, 30)
  expect wagons[0].tonnes <= 6 and wagons[29].tonnes >= 20
}

test "wagons come from both banks, and differ from game to game" {
  expect first_wagons(1, 20).map(wagon => wagon.from).has(each(Side.all))
  expect first_wagons(1, 20) != first_wagons(2, 20)
}

test "every fourth wagon is lighter and quicker than all the others" (seed: Int) {
  wagons = first_wagons(seed, 20)
  for i in 3..20 by 4 {
    for j, other in wagons {
      if j % 4 != 3 {
        expect wagons[i].tonnes < other.tonnes and wagons[i].pace < other.pace
      }
    }
  }
}

test "wagons come closer together, until two share the bridge" (seed: Int) {
  var timetable = Timetable.new(seed), times = List<Int>()
  for tick in 0..12_000 {
    if timetable.tick() is not none { times.push(tick) }
  }

  heavy_crossing_ticks = 60 * first_wagons(seed, 1)[0].pace
  expect times[1] - times[0] > heavy_crossing_ticks > times[30] - times[29]
}
