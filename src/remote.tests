// These tests play the real main from the far end of a connection.
import extra/tui
import server/scenarios { HostProcess }
import ./helpers { overload }
import ./main
import ./remote/connection { Remote, question, stalled, step }
import ./remote/events { Event, FastLatency, Latency, Outages, undergo, undergo_outages }

test "a frozen connection doesn't use up the warning" with scenarios {
  scenarios.run(main.main, autostart: false, () => {
    var player = Remote.new()
    player.program.type_text("\r{overload}")
    player.freeze(10s)
    player.watch(step)
    expect player.screen.contains(stalled)
    player.program.type_text("\r")
    player.watch(2900ms)
    expect player.screen.contains("THE LINE IS OUTSIDE")
    player.watch(300ms)
    expect player.screen.contains("The arch has fallen")
  })
}

test "the whole warning is seen, however slow the connection is and whenever it freezes" (
  latency: u8,
  outages: Outages,
) with scenarios {
  set_time_limit(120s)
  scenarios.run(main.main, autostart: false, () => {
    var player = Remote.new(step * Int(latency))
    player.program.type_text("\r{overload}")
    undergo_outages(edit player, outages)
    player.check_collapse(4s + player.latency * 10, may_pause: true)
  })
}

type FrozenScreenEvent = Event where it is :resize | :redraw | :drop | :pause | :enter | :suspend
type FrozenScreenEvents = List<(FrozenScreenEvent, u8)> where 1 <= it.size <= 8

test "a freeze costs at most half a second of the warning, whatever is done meanwhile" (
  seen: Latency,
  meanwhile: FrozenScreenEvents,
) with scenarios {
  set_time_limit(120s)
  scenarios.run(main.main, autostart: false, () => {
    var player = Remote.new()
    player.program.type_text("\r{overload}")
    player.watch(step * (seen + 2))
    before = player.tenths_left()
    for (event, after) in meanwhile {
      undergo(edit player, event)
      player.freeze(step * Int(after))
    }

    player.freeze(100ms)  // A redraw clears the screen a moment before it writes the frame.

    // The first tick that's drawn in the freeze may be the third, and the display is rounded.
    player.watch(step)
    expect player.tenths_left() >= before - 7
  })
}

fn Remote.tenths_left(self) -> Int {
  (_, some(rest)) = @screen.cut_text("Collapse in ") else panic("there's no warning")
  rest[..3].replace(".", "").to_int() else panic("it has no time")
}

test "the whole warning is seen if a wagon brings it on during a freeze" with scenarios {
  set_time_limit(120s)
  scenarios.run(main.main, autostart: false, () => {
    var player = Remote.new()
    player.program.type_text("\r")
    player.freeze(3m)
    player.check_collapse(3m, may_pause: true)
  })
}

test "after a lost answer, the warning runs to its end with one Enter at most" with scenarios {
  scenarios.run(main.main, autostart: false, () => {
    var player = Remote.new()
    player.program.type_text("\r")
    player.watch(1s)
    player.answers_to_lose = 1
    player.watch(1s)
    player.program.type_text(overload)
    player.watch(2500ms)
    expect player.screen.contains(stalled) or not player.screen.contains("Collapse in 3.0 s")
    player.program.type_text("\r")
    player.watch(step * 2)
    player.check_collapse(3500ms)
  })
}

test "a freeze pauses the game even if the first answers were lost" with scenarios {
  scenarios.run(main.main, autostart: false, () => {
    var player = Remote.new(answers_to_lose: each(1, 3))
    player.program.type_text("2\rz")
    player.watch(5s)
    expect player.screen.contains("Sundown: 56 s")
    player.freeze(6s)
    player.watch(100ms)
    expect player.screen.contains(stalled) and player.time_warned == 0s
    player.program.type_text("\r")
    player.watch(step * 2)
    player.check_collapse(5s)
  })
}

type Losses = Int where 0 <= it <= 10

test "the whole warning is seen through any freezes, whichever answers were lost before them" (
  latency: FastLatency,
  first: Losses,
  later: (u8, Losses),
  outages: Outages,
) with scenarios {
  set_time_limit(120s)
  scenarios.run(main.main, autostart: false, () => {
    var player = Remote.new(step * latency, answers_to_lose: first)
    player.program.type_text("2\rz")
    player.watch(step * Int(later.0))
    player.answers_to_lose += later.1
    player.watch(2500ms)
    undergo_outages(edit player, outages)
    player.check_collapse(15s, may_pause: true)
  })
}

test "a terminal that never answers is taken on trust" with scenarios {
  scenarios.run(main.main, autostart: false, () => {
    var player = Remote.new(is_silent: true)
    player.program.type_text("2\rz")
    player.watch(6550ms)
    expect player.time_warned == 0s
    player.check_collapse(3150ms)
    player.program.type_text("q")
    expect player.program.wait_for_exit(1100ms) == 0
  })
}

test "one Enter mends a lost answer, even if it's pressed before the pause is on the screen"
    with scenarios {
  scenarios.run(main.main, autostart: false, () => {
    var player = Remote.new(1740ms)
    player.program.type_text("\r{overload}")
    player.answers_to_lose = 1
    player.watch(2710ms)
    player.program.type_text("\r")
    player.watch(player.latency + step * 2)
    player.check_collapse(20s)
  })
}

test "one Enter carries on even if a few more answers are lost after it" with scenarios {
  scenarios.run(main.main, autostart: false, () => {
    var player = Remote.new()
    player.program.type_text("\r{overload}")
    player.watch(500ms)
    player.is_silent = true
    player.watch(3s)
    expect player.screen.contains(stalled)
    player.is_silent = false
    player.answers_to_lose = each(1, 5)
    player.program.type_text("\r")
    player.watch(step * 2)
    player.check_collapse(2500ms)
  })
}

test "a roll call that wasn't needed doesn't go on slowing the game" with scenarios {
  scenarios.run(main.main, autostart: false, () => {
    var player = Remote.new(1500ms)
    player.program.type_text("\r{overload}")
    player.watch(step)
    player.freeze(600ms)
    player.watch(1460ms)
    player.program.type_text("\r")
    player.watch(player.latency + step * 2)
    player.check_collapse(4s + player.latency * 7)
  })
}

test "a long freeze pauses the game until Enter, and so does the next" with scenarios {
  scenarios.run(main.main, autostart: false, () => {
    var player = Remote.new()
    player.program.type_text("\r{overload}")
    for left in ["2.0", "1.0"] {
      player.watch(500ms)
      player.freeze(5s)
      player.program.type_text("p")
      player.freeze(5s)
      player.watch(100ms)
      paused = player.screen
      expect paused.contains(stalled) and paused.contains("Collapse in {left} s")
      player.program.type_text("psaa")
      player.watch(5s)
      expect player.screen == paused
      player.program.type_text("\r")
    }

    player.watch(step * 2)
    player.check_collapse(1100ms)
  })
}

test "play goes on by itself after a short freeze, or over a slow connection" with scenarios {
  scenarios.run(main.main, autostart: false, () => {
    (latency, frozen) = each((0s, 1s), (600ms, 0s), (1900ms, 0s))
    var player = Remote.new(latency)
    player.program.type_text("\r{overload}")
    player.watch(500ms)
    player.freeze(frozen)
    player.check_collapse(4s + latency * 7)
  })
}

// Sees the output as soon as it's written, whatever the connection does with it.
type Onlooker { pane: tui.Pane, seen: Size = 0, screen: Text = "", changed: MonotonicTime }

// Checks that play stands still for two seconds before it pauses, and no longer. The last three
// ticks before that may have changed nothing on the screen.
fn Onlooker.check(edit self, program: HostProcess) {
  still = Clock.monotonic() - @changed
  if @screen.contains("p pause") { expect still <= 2s + 150ms + step }
  output = program.terminal_output()
  if output[@seen..].replace(question, "").is_empty() { return }  // A roll call draws nothing.

  _ = @pane.push(output.bytes[@seen..])
  @seen = output.size
  @screen = @pane.frame(0).text()
  @changed = Clock.monotonic()
  if @screen.contains(stalled) { expect still >= 2s }
}

type AnswerEvent = Event where it is :lose_answer | :freeze(_) | :enter
type AnswerEvents = List<(u8, AnswerEvent)> where 1 <= it.size <= 5

test "whatever befalls the answers, play pauses after two seconds, and one Enter mends it" (
  latency: Latency,
  history: AnswerEvents,
) with scenarios {
  set_time_limit(120s)
  scenarios.run(main.main, autostart: false, () => {
    var player = Remote.new(step * latency)
    var onlooker = Onlooker { pane: tui.Pane.new(80, 24, 0), changed: Clock.monotonic() }
    player.program.type_text("\r{overload}")
    for (after, event) in history {
      for _ in 0..after {
        player.watch(step)
        onlooker.check(player.program)
      }

      match event {
        // The onlooker has to see each step of a freeze.
        :freeze(length) => for _ in 0..length {
          player.freeze(step)
          onlooker.check(player.program)
        }
        :enter => if onlooker.screen.contains(stalled) {
          undergo(edit player, event)
          player.watch(step)
          onlooker.check(player.program)
        }
        else => undergo(edit player, event)
      }
    }

    var has_pressed = false
    deadline = Clock.monotonic() + 30s
    while not onlooker.screen.contains("The arch has fallen") {
      expect Clock.monotonic() < deadline
      if onlooker.screen.contains(stalled) {
        expect not has_pressed
        has_pressed = true
        player.answers_to_lose = 0
        player.program.type_text("\r")
      }

      player.watch(step)
      onlooker.check(player.program)
    }
  })
}

type Presses = Int where 0 <= it <= 12

test "once the terminal answers again, one Enter carries on, however many came before" (
  latency: Latency,
  seen: u8,
  presses: Presses,
  are_answers_lost: Bool,
) with scenarios {
  set_time_limit(120s)
  scenarios.run(main.main, autostart: false, () => {
    var player = Remote.new(step * latency)
    player.program.type_text("\r{overload}")
    player.watch(step * Int(seen / 2))
    if are_answers_lost { player.is_silent = true }
    for press in 0..presses + 3 {
      if press < presses { player.program.type_text("\r") }
      if are_answers_lost { player.watch(1500ms) } else { player.freeze(1500ms) }
    }

    player.watch(player.latency + step)
    expect player.screen.contains(stalled)
    player.is_silent = false
    player.program.type_text("\r")
    player.watch(player.latency + step * 2)
    player.check_collapse(4s + player.latency * 8)
  })
}

test "the game carries on after a resize if the terminal's answers were lost" with scenarios {
  scenarios.run(main.main, autostart: false, () => {
    var player = Remote.new()
    player.program.type_text("\r{overload}")
    player.freeze(2s)
    player.sent = player.program.terminal_output().size
    player.program.resize(80, 24)
    player.check_collapse(4s)
  })
}

test "resizing a frozen window doesn't use up the warning" with scenarios {
  scenarios.run(main.main, autostart: false, () => {
    var player = Remote.new()
    player.program.type_text("\r{overload}")
    player.watch(500ms)
    for _ in 0..10 {
      player.freeze(1s)
      player.program.resize(80, 24)
    }

    player.watch(100ms)
    expect player.screen.contains(stalled) and player.screen.contains("Collapse in 2.0 s")
  })
}

// Drags the window's edge back and forth by a column, at about thirty resizes a second.
fn Remote.drag(edit self, resizes: Int) {
  for i in 0..resizes {
    @program.resize(@pane.columns - (resizes - 1 - i) % 2, @pane.rows)
    @watch(30ms)
  }
}

test "resizing over a narrow connection doesn't use up the warning" with scenarios {
  set_time_limit(120s)
  scenarios.run(main.main, autostart: false, settings: ["TERM=xterm-256color"], () => {
    (speed, resizes) = each((125_000, 30), (125_000, 45), (none, 45))
    var player = Remote.new()
    player.pane.resize(100, 30)
    player.program.resize(100, 30)
    player.bytes_a_second = speed
    player.watch(500ms)
    player.program.type_text("2\rz")
    player.watch(5s)
    player.drag(resizes)
    player.check_collapse(20s, may_pause: speed is not none)
  })
}

// Something that the player does over and over, at about thirty times a second.
data Burst { event: RepeatedEvent, times: Times, is_in_pause: Bool, rest: u8 }
type RepeatedEvent = Event where it is :resize | :redraw | :drop | :enter
type Times = Int where 1 <= it <= 30
type Bursts = List<Burst> where 1 <= it.size <= 4

// In kilobytes a second. A whole screen of characters is about three kilobytes.
type Speed = Int where 4 <= it <= 40

// Presses Enter, unless that would clear the ending away. A fall that's about to come goes first.
fn Remote.carry_on(edit self) {
  if @program.terminal_output().contains("Collapse in 0.0") { @watch(100ms) }
  if not @program.terminal_output().contains("fallen") { @program.type_text("\r") }
}

fn Remote.act(edit self, burst: Burst) {
  if burst.is_in_pause { @program.type_text("p") }
  for i in 0..burst.times {
    match burst.event {
      :enter => @carry_on()
      :drop if i % 2 == 1 => @program.type_text("w")  // It lifts the bag, to drop it again.
      else => undergo(edit self, burst.event)
    }

    @watch(30ms)
  }

  // Play may always run half a second ahead of the screen.
  if burst.is_in_pause {
    @watch(500ms)
    @carry_on()
  }

  @watch(step * Int(burst.rest))
}

test "the whole warning is seen over a narrow connection, whatever is done before it or in it" (
  speed: Speed,
  latency: FastLatency,
  start: u8,
  bursts: Bursts,
) with scenarios {
  set_time_limit(120s)
  scenarios.run(main.main, autostart: false, () => {
    var player = Remote.new(step * latency)
    player.program.type_text("2\rz")
    player.watch(5s + step * Int(start))  // The warning comes at 6.6 s.
    player.bytes_a_second = 1000 * speed
    for burst in bursts { player.act(burst) }
    player.check_collapse(10m, may_pause: true)
  })
}

test "Enter before the pause neither puts it off nor lets the warning run" with scenarios {
  scenarios.run(main.main, autostart: false, () => {
    var player = Remote.new()
    player.program.type_text("\r{overload}")
    player.freeze(1s)
    player.program.type_text("\r")
    player.freeze(1100ms)
    player.watch(step)
    expect player.screen.contains(stalled) and player.screen.contains("Collapse in 3.0 s")
  })
}

test "Enter at a screen that's still frozen lets no time run, and it pauses again" with scenarios {
  scenarios.run(main.main, autostart: false, () => {
    var player = Remote.new()
    player.program.type_text("\r{overload}")
    player.freeze(5s)
    player.program.type_text("\r")
    player.freeze(5s)
    player.watch(100ms)
    expect player.screen.contains(stalled) and player.screen.contains("Collapse in 3.0 s")
  })
}

test "pressing Enter at a frozen screen doesn't bring the arch down" with scenarios {
  scenarios.run(main.main, autostart: false, () => {
    var player = Remote.new()
    player.program.type_text("2\rz")
    player.watch(5s)
    for _ in 0..30 {
      player.freeze(1s)
      player.program.type_text("\r")
    }

    player.watch(100ms)
    expect player.screen.contains("Day 2  Sundown: 55 s") and player.time_warned == 0s
    player.check_collapse(5s, may_pause: true)
  })
}

test "gates and sundown stand still while the terminal is frozen, and only Enter ends the pause"
    with scenarios {
  scenarios.run(main.main, autostart: false, () => {
    var player = Remote.new()
    player.program.type_text("1\rz")
    player.watch(1s)
    player.freeze(20s)
    player.watch(100ms)
    paused = player.screen
    expect paused.contains(stalled) and paused.contains("Sundown: 59 s")
    player.program.type_text("x20")
    player.watch(1s)
    expect player.screen == paused
    player.program.type_text("\rz")
    player.watch(1s)
    expect player.screen.contains("4t»") and not player.screen.contains("6t»")
  })
}
