// Decides when each wagon sets out, and what it's like.
import random
import ./traffic { Side, Wagon }

pub type Timetable { rng: random.Rng, sent: Size = 0, ticks_to_next: Size = 0 }

// The first wagon is due at once.
pub fn Timetable.new(seed: Int) -> Timetable { Timetable { rng: random.new(seed) } }

// Returns the wagon that sets out on this tick, if any. They get heavier without limit, so every
// game ends, and they come closer together until two at a time share the bridge.
pub fn Timetable.tick(edit self) -> Wagon? {
  if @ticks_to_next > 0 {
    @ticks_to_next -= 1
    return none
  }

  // Every fourth is a light, quick one, which leaves time to fetch bags.
  is_light = @sent % 4 == 3
  tonnes = if is_light { @rng.between(2, 3) } else { 4 + @sent * 2 / 3 + @rng.between(0, 1) }
  from: Side = if @rng.chance(0.5) { :left } else { :right }
  @ticks_to_next = max(380 - 5 * @sent, 260) + @rng.below(40)
  @sent += 1
  Wagon { tonnes, from, pace: if is_light { 4 } else { 6 } }
}
