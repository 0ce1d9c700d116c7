// Bests are kept from one run to the next, and no trouble with their file stops a game.
import server/scenarios
import ../helpers { overload }
import ../main
import ./connection { Remote, step }

const home = "HOME=/home/player"

fn write_bests(lines: [Str]) {
  scenarios.write_file(helpers.bests_path, lines.join("\n") + "\n")
}

// Starts day 3, and lets each wagon go just after the tick at which its gate is ready. The last
// two have then just set out, and need 22.5 s to get across.
fn Remote.send_day_3_wagons(edit self) {
  for (keys, time) in [("3\rx", 6020ms), ("zx", 6s)] {
    @program.type_text(keys)
    @watch(time)
  }

  @program.type_text("zx")
}

// The slower win takes a second longer, since the line is outside as the last wagon gets across.
fn Remote.win_day_3(edit self, is_slower: Bool = false) {
  @send_day_3_wagons()
  @watch(22s)
  if is_slower {
    @program.type_text(overload)
    @watch(1500ms)
    @program.type_text("aa")
  }

  // It stops at the first frame that shows the win, which comes once the save is done.
  for _ in 0..60 {
    if not @screen.contains("You won") { @watch(step) }
  }

  expect @screen.contains(if is_slower { "won the day in 35.5 s" } else { "won the day in 34.5 s" })
}

test "a best outlasts a kill, and a slower win in another copy" with scenarios {
  set_time_limit(120s)
  scenarios.run(main.main, autostart: false, settings: [home], () => {
    var first = Remote.new(), second = Remote.new()
    expect not first.screen.contains("Couldn't read")
    first.win_day_3()
    first.program.signal(:kill)
    expect first.screen.contains("new best")
    second.win_day_3(is_slower: true)
    expect second.screen.contains("Best: 34.5 s") and not second.screen.contains("new best")
    second.program.type_text("q")
    second.check_clean_shell()
    expect Remote.new().screen.contains("3  Market day 3   Best: 34.5 s")
  })
}

test "junk counts as no bests, and a win is then saved as usual" with scenarios {
  set_time_limit(120s)
  scenarios.run(main.main, autostart: false, settings: [home], () => {
    scenarios.write_file(helpers.bests_path, "junk")
    var player = Remote.new()
    expect player.screen.contains("Couldn't read the saved bests")
    expect player.screen.count("Best: none") == 5 and player.screen.contains("Best: 0 t")
    player.win_day_3()
    for shown in [player.screen, Remote.new().screen] {
      expect shown.contains("Best: 34.5 s")
      expect not shown.contains("Couldn't read") and not shown.contains("wasn't saved")
    }
  })
}

test "a lost line break costs the two bests on that line, and no other" with scenarios {
  scenarios.run(main.main, autostart: false, settings: [home], () => {
    write_bests([
      `{"game":"endless","tonnes":50} {"game":"market","day":1,"tenths":400}`,
      `{"game":"market","day":2,"tenths":500}`,
    ])

    shown = Remote.new().screen
    expect shown.contains("Endless game   Best: 0 t")
    expect shown.contains("Market day 1   Best: none")
    expect shown.contains("Market day 2   Best: 50.0 s")
    expect shown.contains("Couldn't read the saved bests.")
  })
}

test "of several lines for one game, the best counts, and nothing is wrong" with scenarios {
  scenarios.run(main.main, autostart: false, settings: [home], () => {
    write_bests([
      `{"game":"market","day":3,"tenths":400}`,
      `{"game":"market","day":3,"tenths":360}`,
      `{"game":"market","day":3,"tenths":380}`,
      `{"game":"endless","tonnes":50}`,
      `{"game":"endless","tonnes":20}`,
    ])

    shown = Remote.new().screen
    expect shown.contains("Endless game   Best: 50 t")
    expect shown.contains("Market day 3   Best: 36.0 s")
    expect not shown.contains("Couldn't read") and not shown.contains("wasn't saved")
  })
}

test "a day is still won if the home folder can't be written" with scenarios {
  set_time_limit(120s)
  scenarios.run(main.main, autostart: false, settings: [home], () => {
    scenarios.main_host().edit_disk(disk => disk.denied = ["/home/player"])
    var player = Remote.new()
    player.win_day_3()
    expect player.screen.contains("Your best wasn't saved")
  })
}

test "a disk that doesn't answer stops neither the start nor a win" with scenarios {
  set_time_limit(120s)
  scenarios.run(main.main, autostart: false, settings: [home], () => {
    scenarios.write_file(helpers.bests_path, "")
    scenarios.main_host().edit_disk(disk => { expect disk.stall("/home/player") })
    var player = Remote.start()
    player.watch(4100ms)
    expect player.screen.contains("Couldn't read the saved bests")
    player.send_day_3_wagons()
    player.watch(22_600ms + 4s)  // The save gives up after four seconds.
    expect player.screen.contains("You won") and player.screen.contains("Your best wasn't saved")
  })
}

test "a new copy shows a hurried win" with scenarios {
  set_time_limit(120s)
  scenarios.run(main.main, autostart: false, settings: [home], () => {
    var player = Remote.new()
    player.send_day_3_wagons()
    player.watch(14_500ms)
    player.program.type_text("f")
    player.watch(1900ms)
    expect player.screen.contains("HURRY x4")
    player.watch(200ms)
    expect player.screen.contains("You won the day in 34.5 s. That's a new best!")
    expect Remote.new().screen.contains("3  Market day 3   Best: 34.5 s")
  })
}
