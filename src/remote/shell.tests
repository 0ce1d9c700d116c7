// Quitting and Ctrl-Z leave no answer for the shell, and a suspended game comes back as it was.
import server/scenarios
import ../helpers { overload }
import ../main
import ./connection { Remote, stalled, step }
import ./events { Event, ShortLatency, undergo }

type EventInPlay = Event where it is :resize | :freeze(_) | :enter | :drive
type EventsInPlay = List<(EventInPlay, u8)> where 1 <= it.size <= 4

test "after Ctrl-Z, a game that was in play comes back paused, as it was left" with scenarios {
  scenarios.run(main.main, autostart: false, () => {
    var player = Remote.new(300ms)
    player.program.type_text("\r{overload}")
    player.watch(1300ms)
    player.suspend_and_resume()
    paused = player.screen
    expect paused.contains("PAUSED    Enter or p") and paused.contains("Collapse in 1.9 s")
    player.watch(5s)
    expect player.screen == paused
    player.program.type_text("p")
    player.check_collapse(2500ms)
  })
}

test "after Ctrl-Z, any other game comes back as it was" with scenarios {
  scenarios.run(main.main, autostart: false, () => {
    (keys, frozen, bottom_line) = each(
      ("", 0s, "Enter knocks out the supports"),
      ("\r{overload}p", 0s, "PAUSED    Enter or p"),
      ("\r{overload}", 5s, stalled),
      ("\r{overload}", 0s, "Enter builds a new arch"),
    )

    var player = Remote.new(300ms)
    player.program.type_text(keys)
    player.freeze(frozen)
    player.watch(5s)
    expect player.screen.contains(bottom_line)
    player.suspend_and_resume()
    expect player.screen.contains(bottom_line)
  })
}

test "answers that were given up on, but come after all, aren't left over for the shell"
    with scenarios {
  scenarios.run(main.main, autostart: false, () => {
    var player = Remote.new(300ms)
    player.program.type_text("\r")
    player.watch(1s)
    player.freeze(5s)
    player.program.type_text("\r")
    player.watch(each(0s, 100ms, 1s))
    player.program.type_text("q")
    player.check_clean_shell()
  })
}

test "no answer is left over for the shell after a resize" with scenarios {
  scenarios.run(main.main, autostart: false, () => {
    var player = Remote.new(300ms)
    player.program.type_text("\r")
    player.watch(1s)
    player.program.resize(80, 24)
    player.watch(500ms)
    player.program.type_text("q")
    player.check_clean_shell()
  })
}

test "no answer is left over for the shell, whatever came before" (
  latency: ShortLatency,
  history: EventsInPlay,
  is_suspended: Bool,
) with scenarios {
  set_time_limit(120s)
  scenarios.run(main.main, autostart: false, () => {
    var player = Remote.new(step * latency)
    player.program.type_text("\r")
    for (event, before) in history {
      player.watch(step * Int(before))
      undergo(edit player, event)
    }

    player.watch(step)
    player.program.type_text(if is_suspended { "\x1a" } else { "q" })
    player.check_clean_shell()
  })
}

test "no answer is left over for the shell, however the game is left" with scenarios {
  scenarios.run(main.main, autostart: false, () => {
    var player = Remote.new(300ms)
    player.program.type_text("\r")
    player.watch(1s)
    way = each("q", "\x03", "\x1a", none)
    if way is some(key) { player.program.type_text(key) } else { player.program.signal(:term) }
    player.check_clean_shell()
    expect (player.program.wait_for_exit(step) is none) == (way == "\x1a")
  })
}
