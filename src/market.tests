import ./ballast { Move }
import ./game { Ending, Game }
import ./helpers { overload_moves }

fn wait(edit current: Game, ticks: Int) {
  for _ in 0..ticks { current.tick() }
}

test "a day's wagons wait until they're let go" {
  day = each(1..=5)
  var current = Game.new(1, day)
  wait(edit current, 900)
  expect current.traffic.wagons.is_empty()
  expect waiting(day, :left, current.traffic) == queue(day, :left)
}

test "a wagon reaches the bridge in 4.5 s, and the far bank in 22.5 s" {
  (side, near_end) = each((Side.left, 0), (Side.right, 60))
  var current = Game.new(1, 1)
  current.open_gate(side)
  wait(edit current, 89)
  expect current.traffic.kg_at(near_end) == 0
  current.tick()
  expect current.traffic.kg_at(near_end) == 4000
  wait(edit current, 359)
  expect current.traffic.score == 0
  current.tick()
  expect current.traffic.score == 4
}

test "a gate stays shut for 6 s, forgets the keys meanwhile, and leaves the other ready" {
  var current = Game.new(1, 1)
  current.open_gate(:left)
  expect ticks_until_ready(:right, current.traffic) == 0
  for _ in 0..120 {
    current.open_gate(:left)
    current.tick()
  }

  expect waiting(1, :left, current.traffic) == [6]
  current.open_gate(:left)
  expect current.traffic.wagons.map(wagon => wagon.tonnes) == [4, 6]
}

test "an empty bank lets nothing go, and the endless game has no gates" {
  var current = Game.new(1, each(2, none))
  current.open_gate(:right)
  expect current.traffic.wagons.is_empty()
}

fn play(edit current: Game, moves: [Move]) {
  for move in moves { current.play(move) }
}

// Day 3, begun after this many ticks, as its last two wagons set out. They take 450 to get across.
fn all_sent(delay: Int) -> Game {
  var current = Game.new(1, 3)
  wait(edit current, delay)
  current.open_gate(:right)
  for _ in 0..2 {
    wait(edit current, 120)
    for side in Side.all { current.open_gate(side) }
  }

  current
}

test "a wagon that gets across just at sundown wins the day, and one that's a tick later doesn't" {
  (delay, ending, score) = each((310, Ending.won, 39), (311, Ending.sundown, 21))
  var current = all_sent(delay)
  wait(edit current, 1000)
  expect current.ending() == ending and current.traffic.score == score and current.time() == 50s
}

test "a day isn't won while the line is outside, even at sundown" {
  var current = all_sent(300)
  wait(edit current, 449)
  play(edit current, overload_moves)
  wait(edit current, 1000)
  expect current.traffic.score == 39 and current.ending() == :sundown
}

test "a fall just at sundown is a fall, and one that's due a tick later never comes" {
  (start, ending) = each((1139, Ending.fallen), (1140, Ending.sundown))
  var current = Game.new(1, 1)
  wait(edit current, start)
  play(edit current, overload_moves)
  wait(edit current, 1000)
  expect current.ending() == ending and current.time() == 60s
}

test "nothing changes after a win" {
  var current = all_sent(0)
  wait(edit current, 450)
  won = copy current
  play(edit current, overload_moves)
  wait(edit current, 1000)
  expect current.ending() == :won and current.ballast == won.ballast and current.ticks == 690
}

// A day as README.md words it, with its own copy of the numbers. It takes the line from the game.
type Model {
  queues: List<List<Int>>,  // left, then right
  sundown_ms: Int,
  now_ms: Int = 0,
  ready_ms: List<Int> = [0, 0],
  gone: List<(Int, Side, Int)> = [],  // each one's weight and bank, and when it set out
  ticks_outside: Int = 0,
  ending: Ending? = none,
}

table model_of(day: Day) -> Model {
  1 => Model { queues: [[4, 6], [4]], sundown_ms: 60_000 }
  2 => Model { queues: [[6, 3, 7], []], sundown_ms: 60_000 }
  3 => Model { queues: [[9, 9], [3, 9, 9]], sundown_ms: 50_000 }
  4 => Model { queues: [[3], [7, 9, 7, 7]], sundown_ms: 60_000 }
  5 => Model { queues: [[6, 10, 14, 8], [4, 9, 6]], sundown_ms: 70_000 }
}

fn Model.press(edit self, side: Side) {
  bank = Int(side)
  if @ending is not none or @now_ms < @ready_ms[bank] or @queues[bank].is_empty() { return }
  @gone.push((@queues[bank].remove(0), side, @now_ms))
  @ready_ms[bank] = @now_ms + 6000
}

// Judges the day after a key or a tick, and checks that the game agrees.
fn Model.check(edit self, current: Game) {
  across = @gone.filter(((_, _, at)) => @now_ms - at >= 22_500)
  is_inside = not current.line.is_outside()
  if is_inside { @ticks_outside = 0 }
  if @ending is none {
    is_all_across = across.size == @gone.size and @queues.all(bank => bank.is_empty())
    if @now_ms == @sundown_ms { @ending = :sundown }
    if @ticks_outside == 61 { @ending = :fallen }
    if is_all_across and is_inside { @ending = :won }
  }

  expect current.ending() == @ending and current.time().ms() == @now_ms
  expect current.traffic.score == across.sum(((tonnes, _, _)) => tonnes)
  expect current.traffic.wagons.map(wagon => (Int(wagon.tonnes), wagon.from, wagon.progress()))
    == @gone.map(((tonnes, side, at)) => (tonnes, side, (@now_ms - at) / 300 - 15))
}

fn Model.tick(edit self, edit current: Game) {
  current.tick()
  if @ending is none {
    @now_ms += 50
    @ticks_outside += 1
  }

  @check(current)
}

type Press = gate(Side) | both_gates | move(Move)

test "a day goes as a plain model of its rules does, whatever is pressed" (
  day: Day,
  presses: List<(Press, u8)>,
) {
  var current = Game.new(1, day), model = model_of(day)
  for (press, ticks) in presses {
    if press is :move(move) { current.play(move) }
    for side in Side.all {
      if press == :gate(side) or press is :both_gates {
        current.open_gate(side)
        model.press(side)
      }

      expect waiting(day, side, current.traffic).map(tonnes => Int(tonnes))
        == model.queues[Int(side)]
    }

    model.check(current)
    for _ in 0..ticks { model.tick(edit current) }
  }

  while model.ending is none { model.tick(edit current) }
}
