// The player sees the whole warning, however slow, narrow or frozen the connection is.
import server/scenarios
import ../game { Game }
import ../helpers { overload }
import ../main
import ../screen_check
import ./connection { Remote, stalled, step }
import ./events { Event, FastLatency, Latency, Outages, undergo, undergo_outages }

type FrozenScreenEvent = Event where it is :resize | :redraw | :drop | :pause | :enter | :suspend
type FrozenScreenEvents = List<(FrozenScreenEvent, u8)> where 1 <= it.size <= 8

type Losses = Int where 0 <= it <= 10

// In kilobytes a second. A whole screen of characters is about three kilobytes.
type Speed = Int where 4 <= it <= 40

// Something that the player does over and over, at about thirty times a second.
data Burst { event: RepeatedEvent, times: Times, is_in_pause: Bool, rest: u8 }
type RepeatedEvent = Event where it is :resize | :redraw | :drop | :enter
type Times = Int where 1 <= it <= 30
type Bursts = List<Burst> where 1 <= it.size <= 4

fn Remote.tenths_left(self) -> Int {
  (_, some(rest)) = @screen.cut_text("Collapse in ") else panic("there's no warning")
  rest[..3].replace(".", "").to_int() else panic("it has no time")
}

// Drags the window's edge back and forth by a column, at about thirty resizes a second.
fn Remote.drag(edit self, resizes: Int) {
  for i in 0..resizes {
    @program.resize(@pane.columns - (resizes - 1 - i) % 2, @pane.rows)
    @watch(30ms)
  }
}

// Presses Enter, unless that would clear the ending away. A fall that's about to come goes first.
fn Remote.carry_on(edit self) {
  if @program.terminal_output().contains("Collapse in 0.0") { @watch(100ms) }
  if not @program.terminal_output().contains("fallen") { @program.type_text("\r") }
}

fn Remote.act(edit self, burst: Burst) {
  if burst.is_in_pause { @program.type_text("p") }
  for i in 0..burst.times {
    match burst.event {
      :enter => @carry_on()
      :drop if i % 2 == 1 => @program.type_text("w")  // It lifts the bag, to drop it again.
      else => undergo(edit self, burst.event)
    }

    @watch(30ms)
  }

  // Play may always run half a second ahead of the screen.
  if burst.is_in_pause {
    @watch(500ms)
    @carry_on()
  }

  @watch(step * Int(burst.rest))
}

test "a frozen connection doesn't use up the warning" with scenarios {
  scenarios.run(main.main, autostart: false, () => {
    var player = Remote.new()
    player.program.type_text("\r{overload}")
    player.freeze(10s)
    player.watch(step)
    expect player.screen.contains(stalled)
    player.program.type_text("\r")
    player.watch(2900ms)
    expect player.screen.contains("THE LINE IS OUTSIDE")
    player.watch(300ms)
    expect player.screen.contains("The arch has fallen")
  })
}

test "the whole warning is seen, however slow the connection is and whenever it freezes" (
  latency: u8,
  outages: Outages,
) with scenarios {
  set_time_limit(120s)
  scenarios.run(main.main, autostart: false, () => {
    var player = Remote.new(step * Int(latency))
    player.program.type_text("\r{overload}")
    undergo_outages(edit player, outages)
    player.check_collapse(4s + player.latency * 10, may_pause: true)
  })
}

test "a freeze costs at most half a second of the warning, whatever is done meanwhile" (
  seen: Latency,
  meanwhile: FrozenScreenEvents,
) with scenarios {
  set_time_limit(120s)
  scenarios.run(main.main, autostart: false, () => {
    var player = Remote.new()
    player.program.type_text("\r{overload}")
    player.watch(step * (seen + 2))
    before = player.tenths_left()
    for (event, after) in meanwhile {
      undergo(edit player, event)
      player.freeze(step * Int(after))
    }

    player.freeze(100ms)  // A redraw clears the screen a moment before it writes the frame.

    // The first tick that's drawn in the freeze may be the third, and the display is rounded.
    player.watch(step)
    expect player.tenths_left() >= before - 7
  })
}

test "the whole warning is seen if a wagon brings it on during a freeze" with scenarios {
  set_time_limit(120s)
  scenarios.run(main.main, autostart: false, () => {
    var player = Remote.new()
    player.program.type_text("\r")
    player.freeze(3m)
    player.check_collapse(3m, may_pause: true)
  })
}

test "the whole warning is seen through any freezes, whichever answers were lost before them" (
  latency: FastLatency,
  first: Losses,
  later: (u8, Losses),
  outages: Outages,
) with scenarios {
  set_time_limit(120s)
  scenarios.run(main.main, autostart: false, () => {
    var player = Remote.new(step * latency, answers_to_lose: first)
    player.program.type_text("2\rz")
    player.watch(step * Int(later.0))
    player.answers_to_lose += later.1
    player.watch(2500ms)
    undergo_outages(edit player, outages)
    player.check_collapse(15s, may_pause: true)
  })
}

test "resizing a frozen window doesn't use up the warning" with scenarios {
  scenarios.run(main.main, autostart: false, () => {
    var player = Remote.new()
    player.program.type_text("\r{overload}")
    player.watch(500ms)
    for _ in 0..10 {
      player.freeze(1s)
      player.program.resize(80, 24)
    }

    player.watch(100ms)
    expect player.screen.contains(stalled) and player.screen.contains("Collapse in 2.0 s")
  })
}

test "resizing over a narrow connection doesn't use up the warning" with scenarios {
  set_time_limit(120s)
  scenarios.run(main.main, autostart: false, settings: ["TERM=xterm-256color"], () => {
    (speed, resizes) = each((125_000, 30), (125_000, 45), (none, 45))
    var player = Remote.new()
    player.resize(100, 30)
    player.bytes_a_second = speed
    player.watch(500ms)
    player.program.type_text("2\rz")
    player.watch(5s)
    player.drag(resizes)
    player.check_collapse(20s, may_pause: speed is not none)
  })
}

test "the whole warning is seen over a narrow connection, whatever is done before it or in it" (
  speed: Speed,
  latency: FastLatency,
  start: u8,
  bursts: Bursts,
) with scenarios {
  set_time_limit(120s)
  scenarios.run(main.main, autostart: false, () => {
    var player = Remote.new(step * latency)
    player.program.type_text("2\rz")
    player.watch(5s + step * Int(start))  // The warning comes at 6.6 s.
    player.bytes_a_second = 1000 * speed
    for burst in bursts { player.act(burst) }
    player.check_collapse(10m, may_pause: true)
  })
}

test "at 400 by 108, the picture is 320 columns wide, and its line is red just where it's outside"
    with scenarios {
  scenarios.run(main.main, autostart: false, settings: ["TERM=xterm-256color"], () => {
    var player = Remote.new(), expected = Game.new(1)
    player.resize(400, 108)
    player.watch(100ms)
    player.program.type_text("\r{overload}")
    player.watch(100ms)
    expect player.screen.contains("THE LINE IS OUTSIDE")
    for move in helpers.overload_moves { expected.play(move) }
    screen_check.line_is_honest(player.pane.frame(0), :pixels, expected.line)

    // Some pixels are spaces with a color behind them.
    for row in screen_check.cells(player.pane.frame(0))[12..96] {
      for column, cell in row {
        is_blank = cell.glyph == ' ' and cell.style.background is :usual
        expect is_blank == not 40 <= column < 360
      }
    }
  })
}
