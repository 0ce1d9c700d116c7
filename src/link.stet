// Finds out how far the terminal is behind the game.
//
// A frame that has been written may sit unseen in the buffers of a slow or frozen connection. So a
// question follows each one, which the terminal answers once it has had all that came before.
// tally.stet counts those answers, and explains the roll calls that make up for lost ones.
import screen_io { ScreenIo }
import tasks
import ./input { Sorter }
import ./tally { Tally }

// Asks for a device status report.
const question = "\x1b[5n"

// How far the game may run ahead of the terminal. It's enough for most connections' round trips.
const max_lag = 500ms

// How long to wait for the last answers before giving the terminal back.
const time_to_settle = 1s

pub shared port Link = Receipts {
  note_tick,
  note_warning,
  note_redraw,
  ask,
  call_roll,
  note_written,
  note_input,
  is_far_behind,
  is_calling_roll,
  blocked_since,
  is_warning_unconfirmed,
  ask_again,
  is_settled,
}

// It outlasts the view, since part of an answer may be held back as the game is left.
pub shared port Input = Sorter { sort }

pub shared port RollCaller = Bell { notify }

// Wakes the task that writes roll calls.
pub type Bell { rung: tasks.Notify }

pub fn Bell.new() -> Bell { Bell { rung: tasks.Notify.new() } }

pub fn Bell.notify(self) -> tasks.Notify { @rung }

// What a frame is the first to show. The game waits only for these, and not for a frame that just
// follows a key, or else pressing keys would keep it waiting.
data News { has_tick: Bool = false, has_warning: Bool = false, is_redraw: Bool = false }

data Question { number: Size, asked: MonotonicTime, news: News }

// Which frames the terminal has yet to confirm.
pub type Receipts {
  tally: Tally = Tally.new(),
  awaited: Deque<Question> = Deque(),    // for unconfirmed frames with news, oldest first
  news: News = News {},                  // for the next frame
  writing_since: MonotonicTime? = none,  // while the terminal hasn't taken the last frame
}
  // Only an answer ends the wait for a frame, and no key or resize does.
  claim every method except [note_input] {
    @tally.confirmed == old @tally.confirmed and @awaited.size >= (old @awaited).size
  }

pub fn Receipts.new() -> Receipts { Receipts {} }

pub fn Receipts.note_tick(edit self) { @news.has_tick = true }

pub fn Receipts.note_warning(edit self) { @news.has_warning = true }

// A whole screen can take long to arrive, and may be drawn because output or answers were lost.
pub fn Receipts.note_redraw(edit self) {
  @news.is_redraw = true
  @tally.suspect_loss()
}

// Returns what to write after a frame.
pub fn Receipts.ask(edit self, now: MonotonicTime) -> Text {
  news = replace(edit @news, News {})
  if @tally.has_answered and news != News {} {
    @awaited.push_back(Question { number: @tally.asked + 1, asked: now, news })
  }

  @writing_since = now
  @tally.ask(1)
  question
}

// Any of the missing answers may be lost, even those to a roll call.
pub fn Receipts.ask_again(edit self) { @tally.insist() }

// Returns what to write, which is nothing unless a roll call is due and no frame is being written.
pub fn Receipts.call_roll(edit self) -> Text {
  if @writing_since is none { question.repeat(@tally.call_roll()) } else { "" }
}

// Play has to wait for a roll call, since ticks that were drawn behind it would need another.
pub fn Receipts.is_calling_roll(self) -> Bool { @tally.is_calling_roll() }

pub fn Receipts.note_written(edit self) { @writing_since = none }

// Takes note of a read from the terminal, which had this many answers among its keys.
pub fn Receipts.note_input(edit self, answers: Size) {
  // A tick that changed nothing got no frame, and a key's frame mustn't stand in for it.
  @news.has_tick = false

  for _ in 0..answers { @tally.note_answer() }
  while @awaited.first() is some(sent) and sent.number <= @tally.confirmed {
    _ = @awaited.pop_front()
  }
}

// The age of the oldest tick or redraw that the terminal hasn't confirmed, or none if it's up to
// date. A frame that it won't take counts too, since no tick can be drawn meanwhile. A terminal
// that has never answered may not know how, so it's taken on trust.
fn Receipts.lag(self, now: MonotonicTime) -> Duration? {
  if not @tally.has_answered { return none }
  for sent in @awaited {
    if sent.news.has_tick or sent.news.is_redraw { return now - sent.asked }
  }

  @writing_since.map(since => now - since)
}

pub fn Receipts.is_far_behind(self, now: MonotonicTime) -> Bool {
  @lag(now) is some(lag) and lag > max_lag
}

pub fn Receipts.blocked_since(self) -> MonotonicTime? { @writing_since }

pub fn Receipts.is_warning_unconfirmed(self) -> Bool { @awaited.any(sent => sent.news.has_warning) }

pub fn Receipts.is_settled(self) -> Bool { @tally.is_settled() }

// Counts the answers in the input, and returns the keys to pass on.
fn hear(bytes: [u8]) -> List<u8> {
  sorted = Input.sort(bytes, Clock.monotonic())
  Link.note_input(sorted.answers)
  sorted.keys
}

// Passes everything on to the enclosing ScreenIo, and keeps `Link` up to date.
pub data Watched {}

pub Watched is ScreenIo {
  forward size, palette, is_full_screen, hold, release, write

  fn draw(self, text: Str) -> ScreenIo.draw {
    drawn = ScreenIo.draw(text + Link.ask(Clock.monotonic()))
    Link.note_written()

    // A roll call doesn't wait for the next beat, which may be the one that pauses.
    if Link.is_far_behind(Clock.monotonic()) { offer_roll_call() }
    drawn
  }

  fn read(self, max_bytes: Size) -> ScreenIo.read {
    loop {
      received = ScreenIo.read(max_bytes)
      :bytes(bytes) = received else return received
      keys = hear(bytes)
      if not keys.is_empty() { return :bytes(keys) }
    }
  }

  // Answers are lost while the program is stopped, since the shell reads them, or while a session
  // is detached. The return from either comes as a resize.
  fn wait_for_resize(self) -> ScreenIo.wait_for_resize {
    woken = ScreenIo.wait_for_resize()
    if woken is :resized { Link.note_redraw() }
    woken
  }

  fn suspend(self) -> ScreenIo.suspend {
    settle()
    Link.ask_again()
    ScreenIo.suspend()
  }
}

// Has a roll call written, if one is due. Call it only when play has to wait for the terminal
// anyway, since play stands still until the roll call has been answered.
pub fn offer_roll_call() { RollCaller.notify().wake_all() }

// Writes the roll calls until it's canceled. They can't go with frames, as none is drawn in a wait.
pub fn call_rolls() {
  while RollCaller.notify().wait() is :woke {
    questions = Link.call_roll()
    if not questions.is_empty() { _ = ScreenIo.draw(questions) }
  }
}

// Reads the answers that are still on their way, which would otherwise be typed at the shell.
pub fn settle() {
  as_cleanup(() => tasks.limit_waits(time_to_settle, () => {
    while not Link.is_settled() {
      match ScreenIo.read(1) {
        :bytes(bytes) => _ = hear(bytes)
        :closed | :timed_out | :canceled | :malformed => break
      }
    }
  }))
}
