// These tests run the real main on a fake terminal. Time is simulated, so waiting takes no time.
import sockets { FakeSignals }
import system { FakeEnv, FakeLog, FakeStdin, FakeStdout }
import tasks
import unix { FakeTerminal }
import extra/tui
import ./game { Game }
import ./helpers { overload }
import ./screen_check

with Env = FakeEnv.new(),
  Log = FakeLog.new(),
  Signals = FakeSignals.new(),
  Stdin = FakeStdin { input: [], stays_open: true },
  Stdout, Console = FakeStdout.new(),
  Terminal = FakeTerminal.new()

test "q quits, and the terminal is put back" {
  // If the q were lost, the program would rightly keep running.
  run_as_written()
  Stdin.after(2s, "q")
  expect main() == 0 and Terminal.mode is :normal
  expect Stdout.out.contains("ARCH")  // Spaces may be sent as cursor moves.
}

test "a game that's left alone ends in a warning and a collapse" {
  set_time_limit(120s)
  run_as_written()
  Stdin.after(1s, "\r")
  Stdin.after(3m, "q")
  expect main() == 0
  (before, after) = Stdout.out.cut_bytes("fallen")
  expect before.contains("OUTSIDE") and after is some(rest) and not rest.contains("OUTSIDE")
}

test "Ctrl-C isn't a success" {
  run_as_written()
  Stdin.after(1s, "\x03")
  expect main() == 130
}

test "the terminal is put back after SIGTERM" {
  run_as_written()  // If the signal were lost, the program would rightly keep running.
  Signals.after(1s, :term)
  _ = main()
  expect Terminal.mode is :normal and Signals.exit_signal == :term
}

test "it says so if there's no terminal" {
  Terminal.attached = false
  expect main() == 1 and Log.lines.any(line => line.contains("can't use the terminal"))
}

// What the terminal showed last, before the program put it back.
fn last_screen() -> tui.Frame {
  (drawn, _) = Stdout.out.cut_bytes("\x1b[?1049l")
  var pane = tui.Pane.new(80, 24, 0)
  _ = pane.push(drawn)
  pane.frame(0)
}

// Runs main with these variables, and checks that it draws a new arch in this way.
fn check_look(variables: [(Str, Str)], look: Look) {
  for (name, value) in variables { Env.vars[name] = value }
  Stdin.after(1s, "q")
  expect main() == 0
  expect last_screen().text().contains("▀") == (look is :pixels)
  screen_check.line_is_honest(last_screen(), look, Game.new(1).line)
}

test "a terminal with 256 colors or more gets pixels" {
  run_as_written()
  check_look([("TERM", "xterm-256color"), ("COLORTERM", each("", "truecolor"))], :pixels)
}

test "a terminal with fewer colors gets characters" {
  run_as_written()
  check_look([("TERM", each("xterm", "vt100", "dumb"))], :glyphs)
}

test "NO_COLOR gets characters with no color, whatever the terminal can show" {
  run_as_written()
  colors = each("", "truecolor")
  check_look([("TERM", "xterm-256color"), ("COLORTERM", colors), ("NO_COLOR", "1")], :glyphs)
  for row in last_screen().runs() {
    expect row.all(run => run.style.color is :usual and run.style.background is :usual)
  }
}

test "on a terminal, the warning still shows after three seconds, and the arch then falls" {
  run_as_written()
  (waited, expected) = each((3s, "THE LINE IS OUTSIDE"), (3100ms, "The arch has fallen"))
  Stdin.after(1s, "\r{overload}")
  Stdin.after(1s + waited, "q")
  expect main() == 0 and last_screen().text().contains(expected)
}

test "it can be played, paused and quit with Caps Lock on" {
  run_as_written()
  (keys, expected) = each(("P", "PAUSED"), ("PP", "p pause"))
  Stdin.after(1s, "\r{overload.upper_ascii()}{keys}")
  Stdin.after(2s, "Q")
  expect main() == 0
  shown = last_screen().text()
  expect shown.contains("THE LINE IS OUTSIDE") and shown.contains("Cart: 3/3 bags")
  expect shown.contains(expected)
}

// A terminal that answers at once, but takes no output between these two times.
data Blocking { from: MonotonicTime, until: MonotonicTime }

Blocking is ScreenIo {
  forward size, palette, is_full_screen, hold, release, write, read, wait_for_resize, suspend

  fn draw(self, text: Str) -> ScreenIo.draw {
    now = Clock.monotonic()
    if @from <= now < @until { _ = tasks.sleep(@until - now) }
    if text.contains("\x1b[5n") { Stdin.after(0s, "\x1b[0n") }
    ScreenIo.draw(text)
  }
}

// Overloads the arch, and returns the last screen. A second into the warning, the terminal blocks
// for this long, just as a key is pressed.
fn screen_after_blocking(time: Duration) -> Text {
  Stdin.after(1s, "\r{overload}")
  Stdin.after(2020ms, "s")
  Stdin.after(2030ms + time, "q")
  from = Clock.monotonic() + 2020ms
  _ = terminal.full_screen(time_to_stop, screen => with ScreenIo = screen.io() {
    with ScreenIo = Blocking { from, until: from + time } { run_over_link() }
  })

  last_screen().text()
}

test "a terminal that blocks on a key's frame doesn't use up the warning" {
  run_as_written()
  expect screen_after_blocking(10s).contains("Collapse in 1.9 s")
}

test "the time that a terminal is blocked counts toward the two seconds before the pause" {
  run_as_written()
  (time, expected) = each((1950ms, "p pause"), (2050ms, "the terminal stopped answering"))
  expect screen_after_blocking(time).contains(expected)
}

fn resize_after(time: Duration, columns: Int, rows: Int) {
  Terminal.after(time, columns, rows)
  Signals.after(time, :winch)
}

test "shrinking the terminal holds the warning, whatever is typed meanwhile" {
  run_as_written()
  Stdin.after(1s, "\r{overload}")
  resize_after(2025ms, 60, 20)
  Stdin.after(3s, "\r{overload}ss")
  resize_after(10s, 80, 24)
  Stdin.after(20s, "q")
  expect main() == 0
  shown = last_screen().text()
  expect shown.contains("PAUSED") and shown.contains("Collapse in 2.0 s")
  expect shown.contains("Cart: 3/3")
}

test "the traffic comes from a random seed" {
  run_as_written()
  seed = each(1..=6)
  Random.below.answer_next(seed)
  Stdin.after(1s, "\r")
  Stdin.after(1200ms, "q")
  expect main() == 0

  var expected = Game.new(seed)
  expected.tick()
  wagon = expected.traffic.wagons[0]
  label = if wagon.from is :left { "{wagon.tonnes}t»" } else { "«{wagon.tonnes}t" }
  expect last_screen().text().contains(label)
}
