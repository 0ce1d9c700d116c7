// The endless game's best tonnage, and each day's shortest winning time.
import ./game { Game }
import ./market { Day, last_day }

pub data Bests {
  tonnes: Int = 0,
  tenths: List<Int?> = List.filled(last_day, none),  // of a second, from day 1 on
} where tenths.size == last_day

pub fn Bests.time(self, day: Day) -> Int? { @tenths[day - 1] }

// What a game that has ended would set, if there were no bests yet.
pub fn earned_by(ended: Game) -> Bests {
  claim result.tonnes == if ended.day is none { ended.traffic.score } else { 0 }
  claim every day in 1..=5 {
    result.time(day)
      == if ended.day == day and ended.ending() == :won { (ended.ticks + 1) / 2 } else { none }
  }

  day = ended.day else return Bests { tonnes: ended.traffic.score }
  var earned = Bests {}
  if ended.ending() == :won { earned.tenths[day - 1] = ended.tenths() }
  earned
}

// Says that `now` has each of the bests in `was`, or a better one.
pub spec fn keeps(now: Bests, was: Bests) -> Bool {
  now.tonnes >= was.tonnes and every i in 0..5 {
    if was.tenths[i] is some(before) { now.tenths[i] is some(after) and after <= before }
  }
}

fn shorter(first: Int?, second: Int?) -> Int? {
  if (first, second) is (some(a), some(b)) { min(a, b) } else { first else second }
}

pub fn Bests.merged(self, other: Bests) -> Bests {
  // No best is lost or made worse, and none is made up.
  claim keeps(result, self) and keeps(result, other)
  claim result.tonnes == @tonnes or result.tonnes == other.tonnes
  claim every i in 0..5 {
    result.tenths[i] == @tenths[i] or result.tenths[i] == other.tenths[i]
  }

  Bests {
    tonnes: max(@tonnes, other.tonnes),
    tenths: List.filled_by(last_day, i => shorter(@tenths[i], other.tenths[i])),
  }
}

pub fn Bests.is_beaten_by(self, other: Bests) -> Bool {
  claim result == not keeps(self, other)

  @merged(other) != self
}

// The bests that could be read from the file, and whether that's all that there were.
pub data Found { bests: Bests = Bests {}, is_whole: Bool = true }

// Whether the file has all of the bests.
pub type Saving = done | due | failed

// The bests as this copy of the program knows them, and how their file stands.
pub type RecordBook {
  pub readonly bests: Bests = Bests {},
  pub readonly new_best: Bests? = none,  // what the last game to end set, if anything
  pub readonly is_whole: Bool = true,    // as the file was last found
  pub readonly saving: Saving = :done,
}

pub fn RecordBook.new() -> RecordBook { RecordBook {} }

pub fn RecordBook.note_ending(edit self, earned: Bests) {
  claim @bests == (old @bests).merged(earned)
  claim if keeps(old @bests, earned) {
    @new_best is none
  } else {
    @new_best == earned and @saving is :due
  }

  @new_best = if @bests.is_beaten_by(earned) { earned } else { none }
  @bests = @bests.merged(earned)
  if @new_best is not none or @saving is :failed { @saving = :due }
}

pub fn RecordBook.note_load(edit self, found: Found) {
  claim @bests == (old @bests).merged(found.bests)

  @bests = @bests.merged(found.bests)
  @is_whole = found.is_whole
}

// `before` is what the file held, which another copy may have bettered. It's none if the save
// failed.
pub fn RecordBook.note_save(edit self, before: Bests?) {
  claim @bests == if before is some(found) { (old @bests).merged(found) } else { old @bests }

  found = before else {
    @saving = :failed
    return
  }

  @saving = :done
  @note_load(Found { bests: found })
  if @new_best is some(earned) and not found.is_beaten_by(earned) { @new_best = none }
}
