// Play pauses once it has waited two seconds for the terminal, and one Enter then carries on,
// whatever answers were lost.
import extra/tui
import server/scenarios
import ../helpers { overload }
import ../main
import ./connection { Remote, question, stalled, step }
import ./events { Event, Latency, undergo }

type AnswerEvent = Event where it is :lose_answer | :freeze(_) | :enter
type AnswerEvents = List<(u8, AnswerEvent)> where 1 <= it.size <= 5

type Presses = Int where 0 <= it <= 12

// Sees the output as soon as it's written, whatever the connection does with it.
type Onlooker { pane: tui.Pane, seen: Size = 0, screen: Text = "", changed: MonotonicTime }

// A tick ends a wait even if it changes nothing on the screen. Over a round trip of under half a
// second, an answer can let one through for that long after the screen last changed.
fn Onlooker.last_chance_to_tick(self, player: Remote) -> MonotonicTime {
  answered = player.last_answer else return @changed
  if player.latency < 500ms and 0s < answered - @changed <= 500ms { answered } else { @changed }
}

// Checks that play stands still for two seconds before it pauses, and no longer. The last three
// ticks before that may have changed nothing on the screen.
fn Onlooker.check(edit self, player: Remote) {
  still = Clock.monotonic() - @changed
  if @screen.contains("p pause") {
    expect Clock.monotonic() - @last_chance_to_tick(player) <= 2s + 150ms + step
  }

  output = player.program.terminal_output()
  if output[@seen..].replace(question, "").is_empty() { return }  // A roll call draws nothing.

  _ = @pane.push(output.bytes[@seen..])
  @seen = output.size
  @screen = @pane.frame(0).text()
  @changed = Clock.monotonic()
  if @screen.contains(stalled) { expect still >= 2s }
}

// Overloads the arch, and checks each pause until it falls. After these events, one Enter has to
// do.
fn check_pauses(latency: Latency, history: AnswerEvents) {
  var player = Remote.new(step * latency)
  var onlooker = Onlooker { pane: tui.Pane.new(80, 24, 0), changed: Clock.monotonic() }
  player.program.type_text("\r{overload}")
  for (after, event) in history {
    for _ in 0..after {
      player.watch(step)
      onlooker.check(player)
    }

    match event {
      // The onlooker has to see each step of a freeze.
      :freeze(length) => for _ in 0..length {
        player.freeze(step)
        onlooker.check(player)
      }
      :enter => if onlooker.screen.contains(stalled) {
        undergo(edit player, event)
        player.watch(step)
        onlooker.check(player)
      }
      else => undergo(edit player, event)
    }
  }

  var has_pressed = false
  deadline = Clock.monotonic() + 30s
  while not onlooker.screen.contains("The arch has fallen") {
    expect Clock.monotonic() < deadline
    if onlooker.screen.contains(stalled) {
      expect not has_pressed
      has_pressed = true
      player.answers_to_lose = 0
      player.program.type_text("\r")
    }

    player.watch(step)
    onlooker.check(player)
  }
}

test "play goes on by itself after a short freeze, or over a slow connection" with scenarios {
  scenarios.run(main.main, autostart: false, () => {
    (latency, frozen) = each((0s, 1s), (600ms, 0s), (1900ms, 0s))
    var player = Remote.new(latency)
    player.program.type_text("\r{overload}")
    player.watch(500ms)
    player.freeze(frozen)
    player.check_collapse(4s + latency * 7)
  })
}

test "a long freeze pauses the game until Enter, and so does the next" with scenarios {
  scenarios.run(main.main, autostart: false, () => {
    var player = Remote.new()
    player.program.type_text("\r{overload}")
    for left in ["2.0", "1.0"] {
      player.watch(500ms)
      player.freeze(5s)
      player.program.type_text("p")
      player.freeze(5s)
      player.watch(100ms)
      paused = player.screen
      expect paused.contains(stalled) and paused.contains("Collapse in {left} s")
      player.program.type_text("psaa")
      player.watch(5s)
      expect player.screen == paused
      player.program.type_text("\r")
    }

    player.watch(step * 2)
    player.check_collapse(1100ms)
  })
}

test "gates and sundown stand still while the terminal is frozen, and only Enter ends the pause"
    with scenarios {
  scenarios.run(main.main, autostart: false, () => {
    var player = Remote.new()
    player.program.type_text("1\rz")
    player.watch(1s)
    player.freeze(20s)
    player.watch(100ms)
    paused = player.screen
    expect paused.contains(stalled) and paused.contains("Sundown: 59 s")
    player.program.type_text("x20")
    player.watch(1s)
    expect player.screen == paused
    player.program.type_text("\rz")
    player.watch(1s)
    expect player.screen.contains("4t»") and not player.screen.contains("6t»")
  })
}

test "Enter before the pause neither puts it off nor lets the warning run" with scenarios {
  scenarios.run(main.main, autostart: false, () => {
    var player = Remote.new()
    player.program.type_text("\r{overload}")
    player.freeze(1s)
    player.program.type_text("\r")
    player.freeze(1100ms)
    player.watch(step)
    expect player.screen.contains(stalled) and player.screen.contains("Collapse in 3.0 s")
  })
}

test "Enter at a screen that's still frozen lets no time run, and it pauses again" with scenarios {
  scenarios.run(main.main, autostart: false, () => {
    var player = Remote.new()
    player.program.type_text("\r{overload}")
    player.freeze(5s)
    player.program.type_text("\r")
    player.freeze(5s)
    player.watch(100ms)
    expect player.screen.contains(stalled) and player.screen.contains("Collapse in 3.0 s")
  })
}

test "pressing Enter at a frozen screen doesn't bring the arch down" with scenarios {
  scenarios.run(main.main, autostart: false, () => {
    var player = Remote.new()
    player.program.type_text("2\rz")
    player.watch(5s)
    for _ in 0..30 {
      player.freeze(1s)
      player.program.type_text("\r")
    }

    player.watch(100ms)
    expect player.screen.contains("Day 2  Sundown: 55 s") and player.time_warned == 0s
    player.check_collapse(5s, may_pause: true)
  })
}

test "a terminal that never answers is taken on trust" with scenarios {
  scenarios.run(main.main, autostart: false, () => {
    var player = Remote.new(is_silent: true)
    player.program.type_text("2\rz")
    player.watch(6550ms)
    expect player.time_warned == 0s
    player.check_collapse(3150ms)
    player.program.type_text("q")
    expect player.program.wait_for_exit(1100ms) == 0
  })
}

test "a freeze pauses the game even if the first answers were lost" with scenarios {
  scenarios.run(main.main, autostart: false, () => {
    var player = Remote.new(answers_to_lose: each(1, 3))
    player.program.type_text("2\rz")
    player.watch(5s)
    expect player.screen.contains("Sundown: 56 s")
    player.freeze(6s)
    player.watch(100ms)
    expect player.screen.contains(stalled) and player.time_warned == 0s
    player.program.type_text("\r")
    player.watch(step * 2)
    player.check_collapse(5s)
  })
}

test "after a lost answer, the warning runs to its end with one Enter at most" with scenarios {
  scenarios.run(main.main, autostart: false, () => {
    var player = Remote.new()
    player.program.type_text("\r")
    player.watch(1s)
    player.answers_to_lose = 1
    player.watch(1s)
    player.program.type_text(overload)
    player.watch(2500ms)
    expect player.screen.contains(stalled) or not player.screen.contains("Collapse in 3.0 s")
    player.program.type_text("\r")
    player.watch(step * 2)
    player.check_collapse(3500ms)
  })
}

test "one Enter mends a lost answer, even if it's pressed before the pause is on the screen"
    with scenarios {
  scenarios.run(main.main, autostart: false, () => {
    var player = Remote.new(1740ms)
    player.program.type_text("\r{overload}")
    player.answers_to_lose = 1
    player.watch(2710ms)
    player.program.type_text("\r")
    player.watch(player.latency + step * 2)
    player.check_collapse(20s)
  })
}

test "one Enter carries on even if a few more answers are lost after it" with scenarios {
  scenarios.run(main.main, autostart: false, () => {
    var player = Remote.new()
    player.program.type_text("\r{overload}")
    player.watch(500ms)
    player.is_silent = true
    player.watch(3s)
    expect player.screen.contains(stalled)
    player.is_silent = false
    player.answers_to_lose = each(1, 5)
    player.program.type_text("\r")
    player.watch(step * 2)
    player.check_collapse(2500ms)
  })
}

test "a roll call that wasn't needed doesn't go on slowing the game" with scenarios {
  scenarios.run(main.main, autostart: false, () => {
    var player = Remote.new(1500ms)
    player.program.type_text("\r{overload}")
    player.watch(step)
    player.freeze(600ms)
    player.watch(1460ms)
    player.program.type_text("\r")
    player.watch(player.latency + step * 2)
    player.check_collapse(4s + player.latency * 7)
  })
}

test "the game carries on after a resize if the terminal's answers were lost" with scenarios {
  scenarios.run(main.main, autostart: false, () => {
    var player = Remote.new()
    player.program.type_text("\r{overload}")
    player.freeze(2s)
    player.sent = player.program.terminal_output().size
    player.program.resize(80, 24)
    player.check_collapse(4s)
  })
}

test "whatever befalls the answers, play pauses after two seconds, and one Enter mends it" (
  latency: Latency,
  history: AnswerEvents,
) with scenarios {
  set_time_limit(120s)
  scenarios.run(main.main, autostart: false, () => { check_pauses(latency, history) })
}

test "play pauses two seconds after its last tick, even if a lost answer has spread the ticks out"
    with scenarios {
  scenarios.run(main.main, autostart: false, () => check_pauses(44, [(0, :lose_answer)]))
}

test "once the terminal answers again, one Enter carries on, however many came before" (
  latency: Latency,
  seen: u8,
  presses: Presses,
  are_answers_lost: Bool,
) with scenarios {
  set_time_limit(120s)
  scenarios.run(main.main, autostart: false, () => {
    var player = Remote.new(step * latency)
    player.program.type_text("\r{overload}")
    player.watch(step * Int(seen / 2))
    if are_answers_lost { player.is_silent = true }
    for press in 0..presses + 3 {
      if press < presses { player.program.type_text("\r") }
      if are_answers_lost { player.watch(1500ms) } else { player.freeze(1500ms) }
    }

    player.watch(player.latency + step)
    expect player.screen.contains(stalled)
    player.is_silent = false
    player.program.type_text("\r")
    player.watch(player.latency + step * 2)
    player.check_collapse(4s + player.latency * 8)
  })
}
