// Hurrying costs none of the warning, and ends with any pause.
import server/scenarios
import ../helpers { overload }
import ../main
import ./connection { Remote, stalled, step }
import ./events { Outages, undergo_outages }

test "the whole warning is seen while hurrying, over any connection and whenever it freezes" (
  latency: u8,
  outages: Outages,
  is_overloaded: Bool,
) with scenarios {
  set_time_limit(120s)
  scenarios.run(main.main, autostart: false, () => {
    var player = Remote.new(step * Int(latency))

    // Day 2's first wagon brings on a warning by itself.
    player.program.type_text(if is_overloaded { "\rf\r{overload}" } else { "2\rzf" })
    undergo_outages(edit player, outages)
    player.check_collapse(11s + player.latency * 25, may_pause: true)
  })
}

test "pressing f neither holds up a warning nor cuts it short" with scenarios {
  scenarios.run(main.main, autostart: false, () => {
    var player = Remote.new(each(0s, 150ms))
    player.program.type_text("\r{overload}")
    player.keep_pressing(["f"], each(30ms, 70ms))
    player.check_collapse(5s)
    expect player.time_warned <= 3100ms + player.latency
  })
}

test "hurrying keeps its speed over a round trip of under half a second" with scenarios {
  scenarios.run(main.main, autostart: false, () => {
    var player = Remote.new(each(0s, 450ms))
    player.program.type_text("2\rf")
    player.watch(5100ms + player.latency)
    expect player.screen.contains("Sundown: 40 s") and player.screen.contains("HURRY x4")
  })
}

test "hurrying outlasts a short wait for the terminal, but not the pause for it" with scenarios {
  scenarios.run(main.main, autostart: false, () => {
    var player = Remote.new()
    player.program.type_text("2\rf")
    player.watch(1s)
    player.freeze(2s)
    player.watch(100ms)
    expect player.screen.contains("Sundown: 54 s") and player.screen.contains("HURRY x4")
    player.freeze(10s)
    player.program.type_text(each("", "f"))
    player.watch(100ms)
    expect player.screen.contains(stalled) and player.screen.contains("Sundown: 52 s")
    expect not player.screen.contains("HURRY x4")
    player.program.type_text("\r")
    player.watch(5s)
    expect player.screen.contains("Sundown: 47 s") and not player.screen.contains("HURRY x4")
  })
}

test "enlarging the window neither pauses the game nor turns hurrying off" with scenarios {
  scenarios.run(main.main, autostart: false, () => {
    var player = Remote.new()
    player.program.type_text("2\rf")
    player.watch(1s)
    player.resize(160, 45)
    player.watch(100ms)
    river = player.screen.lines()[43]
    expect river.trim().char_count() == 160 and not player.screen.contains("PAUSED")
    player.watch(950ms)
    expect player.screen.contains("HURRY x4") and player.screen.contains("Sundown: 52 s")
  })
}

test "Ctrl-Z turns hurrying off" with scenarios {
  scenarios.run(main.main, autostart: false, () => {
    var player = Remote.new(300ms)
    player.program.type_text("2\rf")
    player.watch(1100ms)
    player.suspend_and_resume()
    expect player.screen.contains("PAUSED") and player.screen.contains("Sundown: 56 s")
    player.program.type_text("p")
    player.watch(5300ms)
    expect player.screen.contains("Sundown: 51 s") and not player.screen.contains("HURRY x4")
  })
}
