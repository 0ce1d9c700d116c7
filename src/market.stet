// The five market days, on which wagons wait at a gate on each bank until the player lets them go.
//
// A gate has no state of its own. It follows from the wagons that have set out, so it can't fall
// out of step with them.
import ./arch
import ./traffic { Side, Tonnes, Traffic, Wagon }

pub const last_day = 5
pub type Day = Int where 1 <= it <= last_day

// A wagon sets out this many columns short of the bridge, and takes this many ticks to roll one.
pub const approach = 15
pub const pace = 6

// How long a gate stays shut after it has let a wagon go.
const shut_ticks = 120

// The wagons that a bank starts the day with, first to last.
pub table queue(day: Day, side: Side) -> List<Tonnes> {
  1 | :left  => [4, 6]
  1 | :right => [4]
  2 | :left  => [6, 3, 7]
  2 | :right => []
  3 | :left  => [9, 9]
  3 | :right => [3, 9, 9]
  4 | :left  => [3]
  4 | :right => [7, 9, 7, 7]
  5 | :left  => [6, 10, 14, 8]
  5 | :right => [4, 9, 6]
}

pub table sundown(day: Day) -> Duration {
  1 or 2 or 4 => 60s
  3           => 50s
  5           => 70s
}

pub fn total_tonnes(day: Day) -> Int { queue(day, :left).sum() + queue(day, :right).sum() }

// How soon the last wagon is across, if each goes as soon as its gate is ready.
pub fn fewest_ticks(day: Day) -> Int {
  longest = max(queue(day, :left).size, queue(day, :right).size)
  (longest - 1) * shut_ticks + (approach + arch.span) * pace
}

// How many of these wagons came from this bank.
pub spec fn gone(wagons: [Wagon], side: Side) -> Int { wagons.count(wagon => wagon.from == side) }

// Says that the wagons from each bank are the first of its queue, each once and in its turn.
pub spec fn are_in_turn(day: Day, wagons: [Wagon]) -> Bool {
  every i, wagon in wagons {
    place = gone(wagons[..i], wagon.from)
    place < queue(day, wagon.from).size and wagon.tonnes == queue(day, wagon.from)[place]
  }
}

// The wagons that are still behind a gate, first to last.
pub fn waiting(day: Day, side: Side, road: Traffic) -> List<Tonnes> {
  queue(day, side)[road.wagons.count(wagon => wagon.from == side)..]
}

pub fn is_all_across(day: Day, road: Traffic) -> Bool {
  claim result
    == (every side: Side { gone(road.wagons, side) == queue(day, side).size }
      and every wagon in road.wagons { wagon.progress() >= 60 })

  waiting(day, :left, road).is_empty()
    and waiting(day, :right, road).is_empty()
    and road.wagons.all(wagon => wagon.has_crossed())
}

// It's 0 once the gate is ready.
pub fn ticks_until_ready(side: Side, road: Traffic) -> Size {
  claim (result == 0) == every wagon in road.wagons { wagon.from != side or wagon.ticks >= 120 }

  var ticks: Size = 0
  for wagon in road.wagons {
    if wagon.from == side { ticks = max(ticks, shut_ticks - wagon.ticks) }
  }

  ticks
}
