// Nothing that the player presses holds up the clock, and nor does a short round trip.
import sim
import tasks
import server/scenarios
import ../helpers { overload }
import ../main
import ./connection { Remote, step }
import ./events { Latency }

// Keys that leave the line where it is.
table Fidget | key: Str {
  drop       | "s"
  lift       | "w"
  redraw     | "\x0c"
}

type Fidgets = List<Fidget> where 1 <= it.size <= 4

type Interruption = pause | small_window

// In milliseconds.
data Spell { playing: u8, paused: u8, by: Interruption }
type Spells = List<Spell> where 1 <= it.size <= 4

// The supports are all the timber that's below the road.
fn Remote.check_supports_fall(edit self, limit: Duration) {
  deadline = Clock.monotonic() + limit
  while @screen.lines()[8..].any(row => row.contains("+")) {
    expect Clock.monotonic() < deadline
    @watch(step)
  }
}

// Plays the same game every time, and returns how long it takes until the arch has fallen, if it's
// overloaded, or else until the supports have.
fn time_to_fall(
  latency: Latency,
  is_overloaded: Bool,
  fidgets: [Fidget],
  gap: Duration,
) -> Duration {
  Random.below.answer_next(1)
  var player = Remote.new(step * latency)
  player.program.type_text(if is_overloaded { "\r{overload}" } else { "\raaaaa" })
  if not fidgets.is_empty() {
    player.keep_pressing(fidgets.map(fidget => "{fidget.key}"), gap)
  }

  start = Clock.monotonic()
  if is_overloaded { player.check_collapse(20s) } else { player.check_supports_fall(10s) }

  player.program.signal(:kill)
  Clock.monotonic() - start
}

test "a round trip of under half a second doesn't slow the warning once it has begun"
    with scenarios {
  scenarios.run(main.main, autostart: false, () => {
    var player = Remote.new(each(0s, 100ms, 450ms))
    player.program.type_text("\r{overload}")
    player.check_collapse(5s)
    expect player.time_warned <= 3100ms + player.latency
  })
}

test "dropping and lifting a bag doesn't stop the countdown" with scenarios {
  scenarios.run(main.main, autostart: false, () => {
    (latency, keys_a_second) = each((150ms, 8), (40ms, 30))
    var player = Remote.new(latency)
    player.program.type_text("\r{overload}")
    player.keep_pressing(["\x1b[B", "\x1b[A"], 1s / keys_a_second)
    player.check_collapse(5s)
    expect 3s <= player.time_warned <= 3500ms
  })
}

test "on a market day the whole warning is seen, and the gate keys don't hold it up"
    with scenarios {
  scenarios.run(main.main, autostart: false, () => {
    var player = Remote.new(each(0s, 150ms))
    player.program.type_text("2\r{overload}")
    player.keep_pressing(["z", "x"], 30ms)
    player.check_collapse(5s)
    expect player.time_warned <= 3100ms + player.latency
  })
}

test "the game runs no slower for any keys, at any rate, over any connection" (
  latency: Latency,
  is_overloaded: Bool,
  fidgets: Fidgets,
  gap_ms: u8,
) with scenarios {
  set_time_limit(120s)
  scenarios.run(main.main, autostart: false, () => {
    gap = 10ms + 1ms * Int(gap_ms)
    left_alone = time_to_fall(latency, is_overloaded, [], gap)
    expect time_to_fall(latency, is_overloaded, fidgets, gap) <= left_alone
  })
}

test "holding p down doesn't stop the clock" with scenarios {
  scenarios.run(main.main, autostart: false, () => {
    var player = Remote.new()
    player.program.type_text("2\r")
    player.keep_pressing(["p"], 8s / 240)
    player.watch(8020ms)
    expect player.typing?.pressed == 240
    expect player.screen.contains("p pause") and player.screen.contains("Sundown: 56 s")
  })
}

test "the warning lasts three seconds of play, however pauses cut them up" (spells: Spells)
    with scenarios {
  set_time_limit(120s)
  scenarios.run(main.main, autostart: false, () => {
    sim.set_max_delay(0ms)
    program = Remote.new(is_silent: true).program  // So it never waits for an answer.
    program.type_text("\r{overload}")

    // The first tick isn't part of the warning.
    var left = 3050ms - 5ms, count = 0
    loop {
      spell = spells[count % spells.size]
      count += 1
      playing = min(left, 10ms + 1ms * Int(spell.playing))
      _ = tasks.sleep(playing)
      left -= playing
      if left == 0s { break }

      if spell.by is :pause { program.type_text("p") } else { program.resize(60, 20) }
      _ = tasks.sleep(1ms + 1ms * Int(spell.paused))
      if spell.by is :small_window { program.resize(80, 24) }
      _ = tasks.sleep(1ms)
      program.type_text("p")
    }

    expect not program.terminal_output().contains("fallen")
    _ = tasks.sleep(10ms)
    expect program.terminal_output().contains("fallen")
  })
}

test "driving the line in and out doesn't stop the game" with scenarios {
  scenarios.run(main.main, autostart: false, () => {
    var player = Remote.new(each(150ms, 600ms, 1500ms))
    player.program.type_text("\r{overload}")
    player.keep_pressing(["aa", "dd"], 60ms)
    player.check_supports_fall(4s + player.latency * 4)
  })
}
