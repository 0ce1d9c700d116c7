// These tests play the real main from the far end of a connection. As with ssh, the connection
// takes whatever the program writes, even while it delivers none of it.
import tasks
import extra/tui
import server/scenarios { HostProcess, start_command }
import ./main

const step = 10ms

// The player's terminal.
type Remote {
  program: HostProcess,
  screen: Text = "",
  time_warned: Duration = 0s,  // how long the screen has shown a warning
  pane: tui.Pane,
  delivered: Size = 0,  // the bytes of output that the terminal has had
}

// Starts the program, and waits for its first screen.
fn Remote.new() -> Remote {
  var remote = Remote {
    program: start_command("", has_terminal: true),
    pane: tui.Pane.new(80, 24, 0),
  }

  remote.watch(1s)
  expect remote.screen.contains("Enter knocks out the supports")
  remote
}

// Lets time pass while nothing reaches the terminal.
fn Remote.freeze(edit self, time: Duration) {
  _ = tasks.sleep(time)
  if @screen.contains("THE LINE IS OUTSIDE") { @time_warned += time }
}

// Lets time pass while the terminal shows the output, and answers any questions in it.
fn Remote.watch(edit self, time: Duration) {
  for _ in 0..time.ms() / step.ms() {
    output = @program.terminal_output()
    if output.size > @delivered {
      @program.type_text(@pane.push(output.bytes[@delivered..]))
      @delivered = output.size
      @screen = @pane.frame(0).text()
    }

    @freeze(step)
  }
}

// Parks the full cart on the left haunch, which is more than the bare arch can take.
const overload = "\raaaaawdd"

test "a frozen connection doesn't use up the warning" with scenarios {
  scenarios.run(main.main, autostart: false, () => {
    var player = Remote.new()
    player.program.type_text(overload)
    player.freeze(10s)
    player.watch(2900ms)
    expect player.screen.contains("THE LINE IS OUTSIDE")
    player.watch(300ms)
    expect player.screen.contains("The arch has fallen")
  })
}
