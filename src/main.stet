// hold-the-arch-up
//
// Runs the game on the terminal until the player quits.
import cli
import io
import screen_io { ScreenIo }
import tasks
import terminal
import extra/term_ui as ui
import ./app { App }
import ./bests_file
import ./input { Sorter }
import ./link { Input, Link, RollCaller }
import ./picture { Look }
import ./view

// A game: move sandbags about a stone bridge, to keep its line of thrust inside the stones.
data Options is cli.Cli {}

// How long the program has to finish after a signal such as SIGTERM.
const time_to_stop = 5s

fn run_view() -> ui.Ending {
  var app = App.new(Random.below(Int.max_value()))
  app.note_load(bests_file.load())
  look: Look = if terminal.palette(:output) is :ansi256 | :true_color { :pixels } else { :glyphs }
  options = ui.Options { uses_mouse: false }
  ending = tasks.cancel_when(
    () => with ScreenIo = link.Watched {} {
      ui.run(edit app, options, (edit draft, edit provider) => with ui.View = edit provider {
        view.show(edit draft, look)
      })
    },
    () => link.call_rolls(),
  )

  link.settle()
  ending
}

fn run_over_link() -> ui.Ending {
  with Link = link.Receipts.new(), Input = Sorter.new(), RollCaller = link.Bell.new() { run_view() }
}

// Takes over the terminal, runs the view until it ends, and then puts the terminal back.
fn run_on_screen() -> ui.Ending {
  (ending, received) = terminal.full_screen(time_to_stop, screen => {
    with ScreenIo = screen.io() { run_over_link() }
  })

  // If a signal stopped the program, it exits by that signal once main has returned.
  if received is some(signal) { Signals.exit_with_signal(signal) }
  ending
}

fn main() -> u8 {
  _ = cli.read<Options>("hold-the-arch-up") catch e { return cli.report(e) }
  ending = run_on_screen() catch e {
    return io.report(1, "hold-the-arch-up: can't use the terminal: {e}")
  }

  match ending {
    :quit => 0
    :interrupted => 130  // as a shell reports Ctrl-C
  }
}
