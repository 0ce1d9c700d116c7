// The tests in this folder play the real main from the far end of this simulated connection. As
// with ssh, it takes whatever the program writes, even while it delivers none of it.
import tasks
import extra/tui
import server/scenarios { HostProcess, start_command }

pub const step = 10ms
pub const question = "\x1b[5n"
pub const answer = "\x1b[0n"
pub const stalled = "PAUSED: the terminal stopped answering    Enter to carry on    q quit"

// One frame, so that the screen is never read with a line half written.
pub data Packet { due: MonotonicTime, bytes: List<u8> }

// The player's terminal.
pub data Remote {
  program: HostProcess,
  screen: Text = "",
  time_warned: Duration = 0s,   // how long the screen has shown a warning, outside a pause
  latency: Duration,            // how long output takes to reach it
  bytes_a_second: Int? = none,  // if the connection is narrow
  busy_until: MonotonicTime,
  pane: tui.Pane,
  in_flight: Deque<Packet> = Deque(),
  sent: Size = 0,  // the bytes of output that have set out
  typing: Typing? = none,
  answers_to_lose: Size = 0,
  is_silent: Bool = false,  // it shows the output, but all of its answers are lost
  last_answer: MonotonicTime? = none,
}

// Keys that the player presses in turn, without stopping.
pub data Typing { keys: List<Text>, gap: Duration, due: MonotonicTime, pressed: Size = 0 }

// Starts the program, and lets no time pass.
pub fn Remote.start(latency: Duration = 0s) -> Remote {
  Remote {
    program: start_command("", has_terminal: true),
    latency,
    busy_until: Clock.monotonic(),
    pane: tui.Pane.new(80, 24, 0),
  }
}

// Starts the program, and waits for its first screen.
pub fn Remote.new(
  latency: Duration = 0s,
  answers_to_lose: Size = 0,
  is_silent: Bool = false,
) -> Remote {
  var remote = Remote.start(latency)
  (remote.answers_to_lose, remote.is_silent) = (answers_to_lose, is_silent)
  remote.watch(1s + latency)
  expect remote.screen.contains("Enter knocks out the supports")
  remote
}

// Lets time pass while nothing reaches the terminal. A warning that's stuck on the screen is little
// use, so it counts for no more than half a second and a tick.
pub fn Remote.freeze(edit self, time: Duration) {
  _ = tasks.sleep(time)
  if @screen.contains("THE LINE IS OUTSIDE") and not @screen.contains("PAUSED") {
    @time_warned += min(time, 550ms)
  }
}

// Lets time pass while the terminal shows the output, and answers any questions in it.
pub fn Remote.watch(edit self, time: Duration) {
  for _ in 0..time.ms() / step.ms() {
    output = @program.terminal_output()
    while @sent < output.size {
      rest = output.bytes[@sent..]
      size = rest.find_bytes(question).map(at => at + question.size) else rest.size
      @busy_until = max(@busy_until, Clock.monotonic())
      if @bytes_a_second is some(speed) { @busy_until += 1s * size / speed }
      @in_flight.push_back(Packet { due: @busy_until + @latency, bytes: rest[..size] })
      @sent += size
    }

    while @in_flight.first() is some(packet) and packet.due <= Clock.monotonic() {
      answers = @pane.push(packet.bytes).count(answer)
      lost = min(answers, @answers_to_lose)
      @answers_to_lose -= lost
      if answers > lost and not @is_silent {
        @program.type_text(answer.repeat(answers - lost))
        @last_answer = Clock.monotonic()
      }

      @screen = @pane.frame(0).text()
      _ = @in_flight.pop_front()
    }

    if edit @typing is some(typing) and typing.due <= Clock.monotonic() {
      @program.type_text(typing.keys[typing.pressed % typing.keys.size])
      typing.pressed += 1
      typing.due += typing.gap
    }

    @freeze(step)
  }
}

pub fn Remote.resize(edit self, columns: Int, rows: Int) {
  @pane.resize(columns, rows)
  @program.resize(columns, rows)
}

pub fn Remote.keep_pressing(edit self, take keys: List<Text>, gap: Duration) {
  @typing = Typing { keys, gap, due: Clock.monotonic() + gap }
}

// Waits for the program to give the terminal back, by ending or by stopping, and checks that no
// answer comes after that.
pub fn Remote.check_clean_shell(edit self) {
  deadline = Clock.monotonic() + 1100ms
  while not @program.terminal_output().contains("\x1b[?1049l") {
    expect Clock.monotonic() < deadline
    @watch(step)
  }

  for packet in @in_flight { expect not packet.bytes.contains(question) }
  expect not @program.terminal_output()[@sent..].contains(question)
}

// Presses Ctrl-Z, and types fg a while later.
pub fn Remote.suspend_and_resume(edit self) {
  @program.type_text("\x1a")
  @check_clean_shell()
  @watch(2s)
  @program.signal(:cont)
  @watch(@latency + 100ms)
}

// Checks that the arch falls within this time, and only after a warning that was on the screen for
// three seconds, to within a tick. If it may pause, the player carries on when they see that.
pub fn Remote.check_collapse(edit self, limit: Duration, may_pause: Bool = false) {
  var deadline = Clock.monotonic() + limit, has_pressed = false
  while not @screen.contains("The arch has fallen") {
    expect Clock.monotonic() < deadline
    is_paused = @screen.contains(stalled)
    expect may_pause or not is_paused
    if is_paused and not has_pressed {
      @program.type_text("\r")
      deadline += @latency  // The game was paused for as long as that took to reach the screen.
    }

    has_pressed = is_paused
    @watch(step)
  }

  expect @time_warned >= 3s - 50ms
}
