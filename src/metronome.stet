// Says when each beat is due, by the time that it has been running. Stopping it loses none of that.
import ./game { tick_length }

pub type Metronome {
  pub readonly number: Size = 0,               // it changes whenever the next beat is timed afresh
  pub readonly delay: Duration = tick_length,  // from then until the beat
  timed: MonotonicTime? = none,                // none while it's stopped
}

pub fn Metronome.new() -> Metronome { Metronome {} }

// It's negative if the beat is overdue.
fn Metronome.time_left(self, now: MonotonicTime) -> Duration {
  if @timed is some(timed) { @delay - (now - timed) } else { @delay }
}

pub fn Metronome.run(edit self, now: MonotonicTime) {
  if @timed is none { (@number, @timed) = (@number + 1, now) }
}

pub fn Metronome.stop(edit self, now: MonotonicTime) { (@delay, @timed) = (@time_left(now), none) }

// Times the beat after the one that's due. It skips any that a stalled computer has missed.
pub fn Metronome.advance(edit self, now: MonotonicTime) {
  left = @time_left(now)
  missed = max(-left, 0s).round_down(tick_length)
  (@number, @delay, @timed) = (@number + 1, left + missed + tick_length, now)
}
