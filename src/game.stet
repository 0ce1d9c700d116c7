// One game, from the removal of the supports to its ending. It knows nothing about the screen.
import ./arch { Line, Loads, span }
import ./ballast { Ballast, Move }
import ./market { Day }
import ./timetable { Timetable }
import ./traffic { Side, Traffic, Wagon }

pub const tick_length = 50ms
pub const warning_ticks = 60
const ticks_per_tenth = 100 / tick_length.ms()

pub type Ending = won | fallen | sundown

pub type Game {
  pub readonly day: Day?,  // none in the endless game
  pub readonly ballast: Ballast,
  pub readonly traffic: Traffic,
  pub readonly line: Line,
  // The wagons' clock.
  pub readonly ticks: Size = 0,
  // The ticks since the line was last inside the stone.
  pub readonly ticks_outside: Size = 0,
  timetable: Timetable,  // for the endless game
}
  // The line balances all that's on the bridge now.
  claim every x in 1..span {
    arch.carries_exactly(@line, x, weight_kg(@ballast, @traffic, x))
  }
  claim @line.heights[0] == 0 and @line.heights[span] == 0
  claim arch.is_centered(@line) and arch.is_in_sight(@line)
  // Each wagon of a day sets out once, in its turn.
  claim if @day is some(day) { market.are_in_turn(day, @traffic.wagons) }
  // The count starts again whenever the line is back inside, however briefly.
  claim if @ticks_outside > 0 { @line.is_outside() }
  // Only a tick brings the collapse nearer, and only bringing the line back inside puts it off.
  claim every method except [tick] {
    @ticks_outside == if @line.is_outside() { old @ticks_outside } else { 0 }
  }

  // Only a tick or a gate changes the traffic, and only a move shifts the cart or a bag.
  claim every method except [tick, open_gate] { @traffic == old @traffic }
  claim every method except [play] { @ballast == old @ballast }
  claim every method { @day == old @day }
  claim every method except [tick] { @ticks == old @ticks }
  // An ending is final.
  claim every method {
    if (old self).has_ended() { identical(self, old self) }
  }

// What rests on column x, worked out afresh for the claim above.
spec fn weight_kg(ballast: Ballast, traffic: Traffic, x: Int) -> Int {
  pile_bags = if x % 6 == 0 { ballast.piles[x / 6] } else { 0 }
  cart_kg = if x == 6 * ballast.cart { 1000 + 1000 * ballast.carried } else { 0 }
  wagon_tonnes = traffic.wagons.sum(wagon => if wagon.position() == x { wagon.tonnes } else { 0 })
  300 + 1000 * pile_bags + cart_kg + 1000 * wagon_tonnes
}

fn line_for(ballast: Ballast, traffic: Traffic) -> Line {
  claim every x in 1..span {
    arch.carries_exactly(result, x, weight_kg(ballast, traffic, x))
  }

  claim result.heights[0] == 0 and result.heights[span] == 0
  claim arch.is_centered(result) and arch.is_in_sight(result)

  loads: Loads =
    List.filled_by(span + 1, x => arch.masonry_kg + ballast.kg_at(x) + traffic.kg_at(x))
  arch.line_under(loads)
}

pub fn Game.new(seed: Int, day: Day? = none) -> Game {
  claim result.ticks_outside == 0 and result.traffic.score == 0
  claim result.traffic.wagons.is_empty() and result.day == day
  claim result.ticks == 0 and not result.has_ended()

  start = Ballast.new()
  road = Traffic.new()
  Game {
    day,
    ballast: start,
    traffic: road,
    line: line_for(start, road),
    timetable: Timetable.new(seed),
  }
}

// The first tick that finds the line outside may come just after the key that pushed it there, so
// that one isn't counted as part of the warning.
pub fn Game.has_fallen(self) -> Bool {
  claim result == (@ticks_outside > 60)

  @ticks_outside > warning_ticks
}

// It's none while the game goes on. Of two that come at once, the first here counts.
pub fn Game.ending(self) -> Ending? {
  spec is_won = @day is some(day) and market.is_all_across(day, @traffic) and not @line.is_outside()
  spec is_late = @day is some(day) and 50 * @ticks >= market.sundown(day).ms()
  claim (result == :won) == is_won
  claim (result == :fallen) == (@ticks_outside > 60)
  claim (result == :sundown) == (is_late and not is_won and @ticks_outside <= 60)

  if @day is some(day) and market.is_all_across(day, @traffic) and not @line.is_outside() {
    return :won
  }

  if @has_fallen() { return :fallen }
  if @day is some(day) and @time() >= market.sundown(day) { :sundown } else { none }
}

pub fn Game.has_ended(self) -> Bool { @ending() is not none }

pub fn Game.time(self) -> Duration { tick_length * @ticks }

// The time so far, rounded up to tenths of a second.
pub fn Game.tenths(self) -> Size { @ticks.ceil_div(ticks_per_tenth) }

// For the claim below, which can't make a call that edits its argument.
fn after_move(take ballast: Ballast, move: Move) -> Ballast {
  ballast.apply(move)
  ballast
}

pub fn Game.play(edit self, move: Move) {
  claim if not (old self).has_ended() { @ballast == after_move(old @ballast, move) }

  if @has_ended() { return }
  @ballast.apply(move)
  @line = line_for(@ballast, @traffic)
  if not @line.is_outside() { @ticks_outside = 0 }
}

// Lets the first wagon on this bank go, if there's one and its gate is ready.
pub fn Game.open_gate(edit self, side: Side) {
  spec before = old @traffic.wagons
  spec place = market.gone(before, side)
  spec is_ready = every wagon in before { wagon.from != side or wagon.ticks >= 120 }
  claim if not (old self).has_ended()
      and is_ready
      and @day is some(day)
      and place < market.queue(day, side).size {
    @traffic.wagons
      == before
        + [Wagon { tonnes: market.queue(day, side)[place], from: side, pace: 6, short_by: 15 }]
  } else {
    identical(self, old self)
  }

  // It neither holds up a warning nor ends the game.
  claim identical(@line, old @line) and @ending() == (old self).ending()

  if @has_ended() or market.ticks_until_ready(side, @traffic) > 0 { return }
  day = @day else return
  tonnes = market.waiting(day, side, @traffic).first() else return
  @traffic.admit(tonnes, side, market.pace, market.approach)
}

pub fn Game.tick(edit self) {
  claim if not (old self).has_ended() { @ticks == old @ticks + 1 }
  claim if not (old self).has_ended() {
    @ticks_outside == if @line.is_outside() { old @ticks_outside + 1 } else { 0 }
  }

  // No wagon is lost, changed or held back, so each gets its one turn to score.
  claim if not (old self).has_ended() {
    @traffic.wagons.size >= (old @traffic.wagons).size and every i, was in old @traffic.wagons {
      @traffic.wagons[i] == Wagon { ..was, ticks: was.ticks + 1 }
    }
  }

  // A new wagon starts from the beginning of the approach.
  claim every i in (old @traffic.wagons).size..@traffic.wagons.size {
    @traffic.wagons[i].ticks == 0 and @traffic.wagons[i].short_by == 22
  }

  // On a market day, none sets out by itself.
  claim if @day is not none { @traffic.wagons.size == (old @traffic.wagons).size }

  if @has_ended() { return }
  @ticks += 1
  @traffic.tick()
  if @day is none and @timetable.tick() is some(wagon) {
    @traffic.admit(wagon.tonnes, wagon.from, wagon.pace)
  }

  @line = line_for(@ballast, @traffic)
  @ticks_outside = if @line.is_outside() { @ticks_outside + 1 } else { 0 }
}
