// Types into the built program, PROGRAM, on a terminal of its own, and checks what it draws.
//
// It plays one short game and one market day in real time, hurries another, and times the warning
// in a huge window. Whole screens are tested in src/view.tests.
import exec
import net
import settings
import tasks
import extra/tui

// A script can't import src/helpers.tests, which has these keys for the other tests.
const overload = "aaaaawdd"

// The program and its terminal. `screen` is an emulator of 80 by 24, whatever the terminal's size.
type Running { child: exec.Child, terminal: net.ConnId, screen: tui.Pane }

// The program's home is the empty folder that this script starts in.
fn Running.new(columns: Int, rows: Int, kind: Setting = "xterm") -> Running {
  program = settings.program("PROGRAM") else panic("PROGRAM isn't set")
  options = exec.Start {
    input: :terminal,
    output: :terminal,
    rows,
    columns,
    settings: [exec.EnvVar { name: "HOME", value: "." }, exec.EnvVar { name: "TERM", value: kind }],
    input_permit: exec.any_input(),
  }

  :started(child) = exec.start(program, options) else panic("it didn't start")
  terminal = Exec.stream(child, :input) else panic("it has no terminal")
  Running { child, terminal, screen: tui.Pane.new(80, 24, 0) }
}

fn Running.press(self, keys: Str) { @terminal.add(keys.bytes) }

fn Running.shown(self) -> Text { @screen.frame(0).text() }

// Plays the program's output on the emulator until that shows `text`. The emulator's answers go
// back to the program.
fn Running.wait_for(edit self, text: Str, times: Int = 1) {
  deadline = Clock.monotonic() + 60s  // The river goes on moving, so the output never dries up.
  while @shown().count(text) < times {
    if Clock.monotonic() > deadline { panic("it didn't show {text}, but {@shown()}") }
    output = tasks.limit_waits(10s, () => @terminal.next()) catch _ { none }
    drawn = output else panic("it didn't show {text}, but {@shown()}")
    @terminal.add(@screen.push(drawn).bytes)
  }
}

fn lose_a_game() {
  var game = Running.new(60, 20)
  game.wait_for("The game is waiting for a window")

  // Keys do nothing while it's too small. The Ctrl-L redraws it, which shows that they've been
  // read.
  game.screen = tui.Pane.new(80, 24, 0)
  game.press("\r{overload}ss\x0c")
  game.wait_for("The game is waiting for a window")
  if Exec.resize(game.terminal, 24, 80) is not :done { panic("the terminal wasn't resized") }
  game.wait_for("Enter knocks out the supports")

  // Fill the cart on the left bank, and park it on the haunch, which the bare arch can't take.
  game.press("\raaaaaw")
  game.wait_for("Cart: 3/3")
  game.press("\x1b[C\x1b[C")

  // The terminal freezes for longer than a warning, which has to be shown in full after the pause.
  _ = tasks.sleep(4s)
  game.wait_for("PAUSED: the terminal stopped answering")
  resumed = Clock.monotonic()
  game.press("\r")
  game.wait_for("THE LINE IS OUTSIDE THE STONE")
  game.wait_for("The arch has fallen")

  // The warning is 60 beats of 50 ms, and the first may be an overdue one that runs at once.
  if Clock.monotonic() - resumed < 3s - 50ms { panic("the warning was cut short") }
  game.press("\r")
  game.wait_for("Enter knocks out the supports")
  game.press("q")

  // Read to the end, since it can't end while the terminal's buffer is full.
  while tasks.limit_waits(10s, () => game.terminal.next()) is not none {}
  if not exec.wait_for_end(game.child) is :exited(0) { panic("it didn't end cleanly") }
}

// Wins day 3, which needs no moves, kills the program, and returns the time.
fn win_a_day() -> Text {
  var game = Running.new(80, 24)
  game.wait_for("3  Market day 3   Best: none")
  game.press("3\rx")
  for _ in 0..2 {
    game.wait_for("shut 3 s")
    game.wait_for("READY", times: 2)
    game.press("zx")
  }

  game.wait_for("That's a new best!")
  shown = game.shown()
  _ = take game
  (_, some(best)) = shown.lines()[0].cut_text("Best: ") else panic("it has no best")
  best
}

fn find_best(best: Str) {
  var game = Running.new(80, 24)
  game.wait_for("3  Market day 3   Best: {best}")
  _ = take game
}

fn hurry_a_day() {
  var game = Running.new(80, 24)
  game.wait_for("Enter knocks out the supports")
  began = Clock.monotonic()
  game.press("2\rf")
  game.wait_for("HURRY x4")
  game.wait_for("Sundown: 3")

  // Sundown is 39 s away after 5.25 s, or later on a busy machine, where the game loses time.
  taken = Clock.monotonic() - began
  if not 5200ms <= taken < 20s { panic("21 hurried seconds took {taken}") }
  _ = take game
}

// Overloads the arch in a window of 1000 by 300, presses these keys in turn at 30 a second, and
// returns how long it stands. An emulator of that size would be too slow, so this answers by
// itself.
fn time_to_fall(keys: [Str]) -> Duration {
  var game = Running.new(1000, 300, "xterm-256color")
  var output = List<u8>(), began: MonotonicTime? = none, pressed = 0
  deadline = Clock.monotonic() + 60s
  while not output.contains("fallen") {
    if Clock.monotonic() > deadline { panic("the arch didn't fall") }
    output = copy output.last_items(5)  // A word may be split between reads.
    output.extend(tasks.limit_waits(5ms, () => game.terminal.next()) catch _ { none } else [])
    while output.find_bytes("\x1b[5n") is some(at) {
      output[at] = ' '
      game.terminal.add("\x1b[0n".bytes)
      if began is none {
        game.press("\r{overload}")
        began = Clock.monotonic()
      }
    }

    while not keys.is_empty()
        and began is some(time)
        and time + 1s * pressed / 30 < Clock.monotonic() {
      game.press(keys[pressed % keys.size])
      pressed += 1
    }
  }

  _ = take game
  Clock.monotonic() - (began else panic("it never asked"))
}

fn fidget_in_a_huge_window() {
  left_alone = time_to_fall([])
  taken = time_to_fall(["s", "w"])
  if (taken - left_alone).abs() > 500ms {
    panic("keys made the warning {taken}, from {left_alone}")
  }
}

fn main() {
  fidget_in_a_huge_window()
  lose_a_game()
  hurry_a_day()
  find_best(win_a_day())
}
