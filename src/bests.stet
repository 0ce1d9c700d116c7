// The endless game's best tonnage, and each day's shortest winning time.
import ./game { Game }
import ./market { Day, last_day }

pub data Bests {
  tonnes: Int = 0,
  tenths: List<Int?> = List.filled(last_day, none),  // of a second, from day 1 on
} where tenths.size == last_day

pub fn Bests.time(self, day: Day) -> Int? { @tenths[day - 1] }

// What a game that has ended would set, if there were no bests yet.
pub fn earned_by(ended: Game) -> Bests {
  claim result.tonnes == if ended.day is none { ended.traffic.score } else { 0 }
  claim every day in 1..=5 {
    result.time(day)
      == if ended.day == day and ended.ending() == :won { (ended.ticks + 1) / 2 } else { none }
  }

  day = ended.day else return Bests { tonnes: ended.traffic.score }
  var earned = Bests {}
  if ended.ending() == :won { earned.tenths[day - 1] = ended.tenths() }
  earned
}

// Says that `now` has each of the bests in `was`, or a better one.
pub spec fn keeps(now: Bests, was: Bests) -> Bool {
  now.tonnes >= was.tonnes and every i in 0..5 {
    if was.tenths[i] is some(before) { now.tenths[i] is some(after) and after <= before }
  }
}

fn shorter(first: Int?, second: Int?) -> Int? {
  if (first, second) is (some(a), some(b)) { min(a, b) } else { first else second }
}

pub fn Bests.merged(self, other: Bests) -> Bests {
  // No best is lost or made worse, and none is made up.
  claim keeps(result, self) and keeps(result, other)
  claim result.tonnes == @tonnes or result.tonnes == other.tonnes
  claim every i in 0..5 {
    result.tenths[i] == @tenths[i] or result.tenths[i] == other.tenths[i]
  }

  Bests {
    tonnes: max(@tonnes, other.tonnes),
    tenths: List.filled_by(last_day, i => shorter(@tenths[i], other.tenths[i])),
  }
}

pub fn Bests.is_beaten_by(self, other: Bests) -> Bool {
  claim result == not keeps(self, other)

  @merged(other) != self
}
