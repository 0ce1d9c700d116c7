// Types into the built program, PROGRAM, on a terminal of its own, and checks what it draws.
//
// It plays one short game and one market day in real time, hurries another, and times the warning
// in a huge window. Whole screens are tested in src/view.tests.
import exec
import net
import settings
import tasks
import extra/tui

// Plays the program's output on `screen`, which is a terminal emulator, until that shows `text`.
// The emulator's answers go back to the program.
fn wait_for(terminal: net.Conn, edit screen: tui.Pane, text: Str, times: Int = 1) {
  deadline = Clock.monotonic() + 60s  // The river goes on moving, so the output never dries up.
  while screen.frame(0).text().count(text) < times {
    if Clock.monotonic() > deadline { panic("it didn't show {text}, but {screen.frame(0).text()}") }
    output = tasks.limit_waits(10s, () => terminal.next()) catch _ { none }
    drawn = output else panic("it didn't show {text}, but {screen.frame(0).text()}")
    terminal.add(screen.push(drawn).bytes)
  }
}

// The program's home is the empty folder that this script starts in.
fn start(columns: Int, rows: Int, kind: Setting = "xterm") -> exec.Child {
  program = settings.program("PROGRAM") else panic("PROGRAM isn't set")
  options = exec.Start {
    input: :terminal,
    output: :terminal,
    rows,
    columns,
    settings: [exec.EnvVar { name: "HOME", value: "." }, exec.EnvVar { name: "TERM", value: kind }],
    input_permit: exec.any_input(),
  }

  :started(child) = exec.start(program, options) else panic("it didn't start")
  child
}

fn lose_a_game() {
  child = start(60, 20)
  terminal = Exec.stream(child, :input) else panic("it has no terminal")
  var screen = tui.Pane.new(80, 24, 0)
  wait_for(terminal, edit screen, "The game is waiting for a window")

  // Keys do nothing while it's too small. The Ctrl-L redraws it, which shows that they've been
  // read.
  screen = tui.Pane.new(80, 24, 0)
  terminal.add("\raaaaawddss\x0c".bytes)
  wait_for(terminal, edit screen, "The game is waiting for a window")
  if Exec.resize(terminal, 24, 80) is not :done { panic("the terminal wasn't resized") }
  wait_for(terminal, edit screen, "Enter knocks out the supports")

  // Fill the cart on the left bank, and park it on the haunch, which the bare arch can't take.
  terminal.add("\raaaaaw".bytes)
  wait_for(terminal, edit screen, "Cart: 3/3")
  terminal.add("\x1b[C\x1b[C".bytes)

  // The terminal freezes for longer than a warning, which has to be shown in full after the pause.
  _ = tasks.sleep(4s)
  wait_for(terminal, edit screen, "PAUSED: the terminal stopped answering")
  resumed = Clock.monotonic()
  terminal.add("\r".bytes)
  wait_for(terminal, edit screen, "THE LINE IS OUTSIDE THE STONE")
  wait_for(terminal, edit screen, "The arch has fallen")

  // The warning is 60 beats of 50 ms, and the first may be an overdue one that runs at once.
  if Clock.monotonic() - resumed < 3s - 50ms { panic("the warning was cut short") }
  terminal.add("\r".bytes)
  wait_for(terminal, edit screen, "Enter knocks out the supports")
  terminal.add("q".bytes)

  // Read to the end, since it can't end while the terminal's buffer is full.
  while tasks.limit_waits(10s, () => terminal.next()) is not none {}
  if not exec.wait_for_end(child) is :exited(0) { panic("it didn't end cleanly") }
}

// Wins day 3, which needs no moves, kills the program, and returns the time.
fn win_a_day() -> Text {
  child = start(80, 24)
  terminal = Exec.stream(child, :input) else panic("it has no terminal")
  var screen = tui.Pane.new(80, 24, 0)
  wait_for(terminal, edit screen, "3  Market day 3   Best: none")
  terminal.add("3\rx".bytes)
  for _ in 0..2 {
    wait_for(terminal, edit screen, "shut 3 s")
    wait_for(terminal, edit screen, "READY", times: 2)
    terminal.add("zx".bytes)
  }

  wait_for(terminal, edit screen, "That's a new best!")
  _ = take child
  (_, some(best)) =
    screen.frame(0).text().lines()[0].cut_text("Best: ") else panic("it has no best")
  best
}

fn find_best(best: Str) {
  child = start(80, 24)
  terminal = Exec.stream(child, :input) else panic("it has no terminal")
  var screen = tui.Pane.new(80, 24, 0)
  wait_for(terminal, edit screen, "3  Market day 3   Best: {best}")
  _ = take child
}

fn hurry_a_day() {
  child = start(80, 24)
  terminal = Exec.stream(child, :input) else panic("it has no terminal")
  var screen = tui.Pane.new(80, 24, 0)
  wait_for(terminal, edit screen, "Enter knocks out the supports")
  began = Clock.monotonic()
  terminal.add("2\rf".bytes)
  wait_for(terminal, edit screen, "HURRY x4")
  wait_for(terminal, edit screen, "Sundown: 3")

  // Sundown is 39 s away after 5.25 s, or later on a busy machine, where the game loses time.
  taken = Clock.monotonic() - began
  if not 5200ms <= taken < 20s { panic("21 hurried seconds took {taken}") }
  _ = take child
}

// Overloads the arch in a window of 1000 by 300, presses these keys in turn at 30 a second, and
// returns how long it stands. An emulator of that size would be too slow, so this answers by
// itself.
fn time_to_fall(keys: [Str]) -> Duration {
  child = start(1000, 300, "xterm-256color")
  terminal = Exec.stream(child, :input) else panic("it has no terminal")
  var output = List<u8>(), began: MonotonicTime? = none, pressed = 0
  deadline = Clock.monotonic() + 60s
  while not output.contains("fallen") {
    if Clock.monotonic() > deadline { panic("the arch didn't fall") }
    output = copy output.last_items(5)  // A word may be split between reads.
    output.extend(tasks.limit_waits(5ms, () => terminal.next()) catch _ { none } else [])
    while output.find_bytes("\x1b[5n") is some(at) {
      output[at] = ' '
      terminal.add("\x1b[0n".bytes)
      if began is none {
        terminal.add("\raaaaawdd".bytes)
        began = Clock.monotonic()
      }
    }

    while not keys.is_empty()
        and began is some(time)
        and time + 1s * pressed / 30 < Clock.monotonic() {
      terminal.add(keys[pressed % keys.size].bytes)
      pressed += 1
    }
  }

  _ = take child
  Clock.monotonic() - (began else panic("it never asked"))
}

fn fidget_in_a_huge_window() {
  left_alone = time_to_fall([])
  taken = time_to_fall(["s", "w"])
  if (taken - left_alone).abs() > 500ms {
    panic("keys made the warning {taken}, from {left_alone}")
  }
}

fn main() {
  fidget_in_a_huge_window()
  lose_a_game()
  hurry_a_day()
  find_best(win_a_day())
}
