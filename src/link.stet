// Finds out how far the terminal is behind the game.
//
// A frame that has been written may sit unseen in the buffers of a slow or frozen connection. So a
// question follows each one, which the terminal answers once it has had all that came before.
import screen_io { ScreenIo }
import tasks

// A device status report, and the answer that all's well.
const question = "\x1b[5n"
const answer = "\x1b[0n"

// How long to wait for the last answers before giving the terminal back.
const time_to_settle = 1s

pub shared port Link = Receipts { ask, hear, lag, is_settled, forget }

pub type Receipts {
  unanswered: Deque<MonotonicTime> = Deque(),  // when each question was asked, oldest first
  has_answered: Bool = false,
  matched: Size = 0,  // how many bytes of an answer the input ends with
} where matched < answer.size

pub fn Receipts.new() -> Receipts { Receipts {} }

// Returns what to write after a frame. A terminal that hasn't answered yet is only asked once.
pub fn Receipts.ask(edit self, now: MonotonicTime) -> Text {
  if not @has_answered and not @is_settled() { return "" }
  @unanswered.push_back(now)
  question
}

// Looks for answers in the input, where they may be split across reads, and mixed with keys.
pub fn Receipts.hear(edit self, input: [u8]) {
  for byte in input {
    matched = if byte == answer[@matched] {
      @matched + 1
    } else if byte == answer[0] {
      1
    } else {
      0
    }

    @matched = matched % answer.size
    if matched == answer.size {
      @has_answered = true
      _ = @unanswered.pop_front()
    }
  }
}

// The age of the oldest frame that the terminal hasn't confirmed, or none if it's up to date. One
// that has never answered may not know how, so it's taken on trust.
pub fn Receipts.lag(self, now: MonotonicTime) -> Duration? {
  if @has_answered { @unanswered.first().map(asked => now - asked) } else { none }
}

pub fn Receipts.is_settled(self) -> Bool { @unanswered.is_empty() }

pub fn Receipts.forget(edit self) { @unanswered.clear() }

// Passes everything on to the enclosing ScreenIo, and keeps `Link` up to date.
pub data Watched {}

pub Watched is ScreenIo {
  forward size, palette, is_full_screen, hold, release, write

  fn draw(self, text: Str) -> ScreenIo.draw { ScreenIo.draw(text + Link.ask(Clock.monotonic())) }

  fn read(self, max_bytes: Size) -> ScreenIo.read {
    input = ScreenIo.read(max_bytes)
    if input is :bytes(bytes) { Link.hear(bytes) }
    input
  }

  // Answers are lost while the program is stopped, since the shell reads them, or while a session
  // is detached. The return from either comes as a resize.
  fn wait_for_resize(self) -> ScreenIo.wait_for_resize {
    woken = ScreenIo.wait_for_resize()
    if woken is :resized { Link.forget() }
    woken
  }

  fn suspend(self) -> ScreenIo.suspend {
    settle()
    ScreenIo.suspend()
  }
}

// Reads the answers that are still on their way, which would otherwise be typed at the shell.
pub fn settle() {
  as_cleanup(() => tasks.limit_waits(time_to_settle, () => {
    while not Link.is_settled() {
      match ScreenIo.read(1) {
        :bytes(bytes) => Link.hear(bytes)
        :closed | :timed_out | :canceled | :malformed => break
      }
    }
  }))

  Link.forget()
}
