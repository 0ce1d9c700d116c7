// The wagons, and the score that they earn.
import ./arch { Column, span }

// How many columns from the bridge the endless game's wagons set out, which is just out of sight.
pub const approach = 22

pub type Side = left | right
pub type Tonnes = Int where it > 0
pub type Pace = Int where it > 0  // the ticks that it takes to roll one column

pub data Wagon {
  tonnes: Tonnes,
  from: Side,
  pace: Pace,
  short_by: Size = approach,  // how many columns from the bridge it sets out
  ticks: Size = 0,
}

// How many columns it has come since its own end of the bridge. It's negative on the approach.
pub fn Wagon.progress(self) -> Int { @ticks / @pace - @short_by }

// Its column, which is out of the arch's range while it's on a bank.
pub fn Wagon.position(self) -> Int {
  // It sets out short of the bridge, and rolls one column in every `pace` ticks.
  spec rolled = @ticks / @pace
  claim result == if @from is :left { rolled - @short_by } else { 60 + @short_by - rolled }

  // It reaches the far end just as it earns its score.
  claim (if @from is :left { result >= span } else { result <= 0 }) == (earned(self) > 0)

  match @from {
    :left => @progress()
    :right => span - @progress()
  }
}

pub fn Wagon.has_crossed(self) -> Bool { @progress() >= span }

spec fn earned(wagon: Wagon) -> Int {
  if wagon.ticks >= (wagon.short_by + span) * wagon.pace { wagon.tonnes } else { 0 }
}

// Wagons stay in the list after they've crossed, as the record of what was scored. A game has a few
// dozen.
pub type Traffic { pub readonly wagons: List<Wagon> = [], pub readonly score: Int = 0 }
  // Each wagon that has reached the far bank counts once, and no other counts.
  claim @score == @wagons.sum(wagon => earned(wagon))

pub fn Traffic.new() -> Traffic { Traffic {} }

pub fn Traffic.admit(edit self, tonnes: Tonnes, from: Side, pace: Pace, short_by: Size = approach) {
  claim @wagons == old @wagons + [Wagon { tonnes, from, pace, short_by }] and @score == old @score

  @wagons.push(Wagon { tonnes, from, pace, short_by })
}

pub fn Traffic.tick(edit self) {
  // Every wagon rolls on, and none is lost, changed or sent back.
  claim @wagons.size == (old @wagons).size
  claim every i, was in old @wagons { @wagons[i] == Wagon { ..was, ticks: was.ticks + 1 } }

  for edit wagon in @wagons { wagon.ticks += 1 }
  @score = @wagons.sum(wagon => if wagon.has_crossed() { wagon.tonnes } else { 0 })
}

pub fn Traffic.kg_at(self, column: Column) -> Int {
  1000 * @wagons.sum(wagon => if wagon.position() == column { wagon.tonnes } else { 0 })
}
