// Finds out how far the terminal is behind the game.
//
// A frame that has been written may sit unseen in the buffers of a slow or frozen connection. So a
// question follows each one, which the terminal answers once it has had all that came before.
import screen_io { ScreenIo }
import tasks

// A device status report, and the answer that all's well.
const question = "\x1b[5n"
const answer = "\x1b[0n"

// How long to wait for the last answers before giving the terminal back.
const time_to_settle = 1s

pub shared port Link = Receipts {
  note_tick,
  note_warning,
  note_resize,
  ask,
  note_written,
  hear,
  lag,
  blocked_since,
  is_warning_unconfirmed,
  write_off,
  is_settled,
  forget,
}

// What a frame is the first to show. The game waits only for these, and not for a frame that just
// follows a key, or else pressing keys would keep it waiting.
data News { has_tick: Bool = false, has_warning: Bool = false }

data Question { asked: MonotonicTime, news: News }

pub type Receipts {
  unanswered: Deque<Question> = Deque(),  // oldest first
  news: News = News {},                   // for the next frame
  writing_since: MonotonicTime? = none,   // while the terminal hasn't taken the last frame
  written_off: Size = 0,                  // answers that may still come, but aren't waited for
  is_resized: Bool = false,               // since the last frame
  has_answered: Bool = false,
  matched: Size = 0,  // how many bytes of an answer the input ends with
} where matched < answer.size

pub fn Receipts.new() -> Receipts { Receipts {} }

pub fn Receipts.note_tick(edit self) { @news.has_tick = true }

pub fn Receipts.note_warning(edit self) { @news.has_warning = true }

pub fn Receipts.note_resize(edit self) { @is_resized = true }

// Returns what to write after a frame. A terminal that hasn't answered yet is only asked once.
pub fn Receipts.ask(edit self, now: MonotonicTime) -> Text {
  var sent = Question { asked: now, news: replace(edit @news, News {}) }

  // The missing answers may be lost, or the terminal may be frozen. This one settles which, so it
  // stands in for them all.
  if replace(edit @is_resized, false) {
    if @oldest_tick() is some(asked) { (sent.asked, sent.news.has_tick) = (asked, true) }
    if @is_warning_unconfirmed() { sent.news.has_warning = true }
    @write_off()
  }

  if not @has_answered and not @unanswered.is_empty() { return "" }
  @unanswered.push_back(sent)
  @writing_since = now
  question
}

pub fn Receipts.note_written(edit self) { @writing_since = none }

// Looks for answers in the input, where they may be split across reads, and mixed with keys.
//
// Returns the input to pass on. An answer whose end comes late is taken for keys, and its 0 would
// abandon a paused game, so that becomes a 9, which does nothing.
pub fn Receipts.hear(edit self, input: [u8]) -> List<u8> {
  // A tick that changed nothing got no frame, and a key's frame mustn't stand in for it.
  @news.has_tick = false

  var passed_on = List<u8>()
  for byte in input {
    matched = if byte == answer[@matched] {
      @matched + 1
    } else if byte == answer[0] {
      1
    } else {
      0
    }

    passed_on.push(if byte == '0' and matched > 0 { '9' } else { byte })
    @matched = matched % answer.size
    if matched == answer.size {
      @has_answered = true
      if @unanswered.pop_front() is none and @written_off > 0 { @written_off -= 1 }
    }
  }

  passed_on
}

// The age of the oldest tick that the terminal hasn't confirmed, or none if it's up to date. A
// frame that it won't take counts too, since no tick can be drawn meanwhile. A terminal that has
// never answered may not know how, so it's taken on trust.
pub fn Receipts.lag(self, now: MonotonicTime) -> Duration? {
  if not @has_answered { return none }
  (@oldest_tick() else @writing_since).map(since => now - since)
}

fn Receipts.oldest_tick(self) -> MonotonicTime? {
  for sent in @unanswered {
    if sent.news.has_tick { return sent.asked }
  }

  none
}

pub fn Receipts.blocked_since(self) -> MonotonicTime? { @writing_since }

pub fn Receipts.is_warning_unconfirmed(self) -> Bool {
  @has_answered and @unanswered.any(sent => sent.news.has_warning)
}

// Stops waiting for the missing answers. If they were only late, they confirm later frames instead,
// whose own answers are then the ones to keep from the shell.
pub fn Receipts.write_off(edit self) {
  @written_off += @unanswered.size
  @unanswered.clear()
}

pub fn Receipts.is_settled(self) -> Bool { @unanswered.is_empty() and @written_off == 0 }

// A warning that wasn't confirmed has to be, when it's drawn again.
pub fn Receipts.forget(edit self) {
  if @is_warning_unconfirmed() { @note_warning() }
  @unanswered.clear()
  @written_off = 0
}

// Passes everything on to the enclosing ScreenIo, and keeps `Link` up to date.
pub data Watched {}

pub Watched is ScreenIo {
  forward size, palette, is_full_screen, hold, release, write

  fn draw(self, text: Str) -> ScreenIo.draw {
    drawn = ScreenIo.draw(text + Link.ask(Clock.monotonic()))
    Link.note_written()
    drawn
  }

  fn read(self, max_bytes: Size) -> ScreenIo.read {
    input = ScreenIo.read(max_bytes)
    if input is :bytes(bytes) { :bytes(Link.hear(bytes)) } else { input }
  }

  // Answers are lost while the program is stopped, since the shell reads them, or while a session
  // is detached. The return from either comes as a resize.
  fn wait_for_resize(self) -> ScreenIo.wait_for_resize {
    woken = ScreenIo.wait_for_resize()
    if woken is :resized { Link.note_resize() }
    woken
  }

  fn suspend(self) -> ScreenIo.suspend {
    settle()
    ScreenIo.suspend()
  }
}

// Reads the answers that are still on their way, which would otherwise be typed at the shell.
pub fn settle() {
  as_cleanup(() => tasks.limit_waits(time_to_settle, () => {
    while not Link.is_settled() {
      match ScreenIo.read(1) {
        :bytes(bytes) => _ = Link.hear(bytes)
        :closed | :timed_out | :canceled | :malformed => break
      }
    }
  }))

  Link.forget()
}
