fn first_wagons(seed: Int, count: Int) -> List<Wagon> {
  var timetable = Timetable.new(seed), wagons = List<Wagon>()
  while wagons.size < count {
    if timetable.tick() is some(wagon) { wagons.push(wagon) }
  }

  wagons
}

test "traffic is already arriving when the game starts" (seed: Int) {
  var timetable = Timetable.new(seed)
  expect timetable.tick() is not none
  expect timetable.tick() is none
}

test "wagons start light and get heavier" (seed: Int) {
  wagons = first_wagons(seed, 30)
  expect wagons[0].tonnes <= 6 and wagons[29].tonnes >= 20
}

test "wagons come from both banks, and differ from game to game" {
  expect first_wagons(1, 20).map(wagon => wagon.from).has(each(Side.all))
  expect first_wagons(1, 20) != first_wagons(2, 20)
}
