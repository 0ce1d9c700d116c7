import ./ballast { Stop, last_stop }
import ./helpers

// Piles bags on the left haunch until the line leaves the stone, and leaves the cart on the pile.
fn overloaded() -> Game {
  var game = Game.new(1)
  moves: List<Move> = [:left, :left, :left, :drop, :drop, :left, :left, :lift, :lift, :lift]
  for move in moves + [:right, :right] { game.play(move) }
  game
}

test "the arch starts sound" { expect not Game.new(1).line.is_outside() }

test "a move bends the line at once, without waiting for a tick" {
  var game = Game.new(1)
  game.play(:left)
  expect game.line.offset_mm(24) > Game.new(1).line.offset_mm(24)
}

test "the arch stands for three seconds with the line outside, and then falls" {
  var game = overloaded()
  expect game.line.is_outside()
  for _ in 0..60 { game.tick() }
  expect not game.has_fallen() and tick_length * 60 == 3s
  game.tick()
  expect game.has_fallen()
}

test "bringing the line back inside between two ticks starts the warning again" {
  var game = overloaded()
  for _ in 0..60 { game.tick() }
  for move in [Move.left, :left] { game.play(move) }
  expect not game.line.is_outside()
  for move in [Move.right, :right] { game.play(move) }
  expect game.line.is_outside() and game.ticks_outside == 0
}

test "a move that leaves the line outside doesn't start the warning again" {
  var game = overloaded()
  for _ in 0..30 { game.tick() }
  game.play(:drop)
  expect game.ticks_outside == 30
}

test "nothing moves or scores after the collapse" {
  fallen = helpers.fallen_game(1)
  var game = copy fallen
  game.play(each(Move.all))
  for _ in 0..1000 { game.tick() }
  expect game.traffic == fallen.traffic and game.ballast == fallen.ballast
}

test "it falls just when the line has been seen outside for 61 ticks" (
  seed: Int,
  steps: List<(Move, u8)>,
) {
  var game = Game.new(seed), seen_outside = 0
  for (move, ticks) in steps {
    game.play(move)
    if not game.line.is_outside() { seen_outside = 0 }
    for _ in 0..ticks {
      game.tick()
      seen_outside = if game.line.is_outside() { seen_outside + 1 } else { 0 }
      expect game.has_fallen() == (seen_outside >= 61)
    }
  }
}

test "each wagon sets out when and as the timetable says" (seed: Int) {
  var game = Game.new(seed), schedule = Timetable.new(seed), expected = List<Wagon>()
  while not game.has_fallen() {
    game.tick()
    for edit wagon in expected { wagon.ticks += 1 }
    if schedule.tick() is some(wagon) { expected.push(wagon) }
    expect game.traffic.wagons == expected
  }
}

// The rest checks that the game rewards skill, with players who press five keys a second.

type Player = idle | driver | porter

fn route(from: Stop, to: Stop) -> List<Move> {
  List.filled((to - from).abs(), if to < from { Move.left } else { :right })
}

// The driver only moves the full cart. The porter may also unload it and fetch more bags.
fn plans(player: Player, ballast: Ballast) -> List<List<Move>> {
  var found: List<List<Move>> = [[]]
  if player is :idle { return found }
  for end in 0..=last_stop {
    found.push(route(ballast.cart, end))
    if player is :driver { continue }
    for source, pile in ballast.piles {
      if pile == 0 { continue }
      for bags in 0..=ballast.carried {
        unload = List.filled(bags, Move.drop)
        fetch = List.filled(min(pile, 3 - ballast.carried + bags), Move.lift) + route(source, end)
        found.push(unload + route(ballast.cart, source) + fetch)
      }
    }
  }

  found
}

// How far the line would stray under each forecast of the traffic, plus a little for each key.
fn cost(plan: [Move], start: Ballast, forecasts: [Traffic]) -> Int {
  var moved = copy start
  for move in plan { moved.apply(move) }
  plan.size * 8 + forecasts.sum(forecast => {
    line = line_for(moved, forecast)
    var worst = 0
    for column in 0..=span { worst = max(worst, line.offset_mm(column).abs()) }
    worst
  })
}

fn final_score(player: Player, seed: Int) -> Int {
  var game = Game.new(seed)
  while not game.has_fallen() {
    forecasts = [30, 60].map(ticks => {
      var later = copy game.traffic
      for _ in 0..ticks { later.tick() }
      later
    })

    options = plans(player, game.ballast)
    plan = options.min_by(option => cost(option, game.ballast, forecasts)) else panic("no plan")
    for step in 0..max(plan.size, 1) {
      if plan.get(step) is some(move) { game.play(move) }
      for _ in 0..4 { game.tick() }
    }
  }

  game.traffic.score
}

test "driving beats doing nothing, and moving bags beats only driving" {
  set_time_limit(120s)
  totals = Player.all.map(player => [1, 2, 3, 4].sum(seed => final_score(player, seed)))
  [idle, driver, porter] = totals else panic("there are three players")
  expect 0 < idle < driver and porter > 2 * driver
}
