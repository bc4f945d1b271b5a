// thirteen-strides
//
// Runs the game on the terminal until the player quits.
import cli
import io
import screen_io { ScreenIo }
import terminal
import unix { Process }
import extra/term_ui as ui
import ./app { App }
import ./view

// Run a lap of hurdles by tapping out strides.
data Options is cli.Cli {}

// How long the program has to finish after a signal such as SIGTERM.
const time_to_stop = 5s

// Without Alt, an Esc in the middle of a run of taps is still an Esc.
const screen_options = ui.Options { uses_mouse: false, uses_alt: false }

// A race has no pause. `ui.elapsed` would stop at Ctrl-Z, and `Clock.monotonic` while the computer
// sleeps.
fn now_in_ms() -> Int { Process.read_clock(:since_boot) / 1_000_000 }

// Tries both files, whatever happens to the first, and returns false if either isn't saved.
fn save_at_exit(game: App) -> Bool {
  var best = copy game.best, planned = copy game.plan, is_saved = true
  best.save_if_waiting() catch e {
    _ = io.report(1, "thirteen-strides: your best isn't saved: {e}")
    is_saved = false
  }

  planned.save_if_waiting() catch e {
    _ = io.report(1, "thirteen-strides: your plan isn't saved: {e}")
    is_saved = false
  }

  is_saved
}

// Takes over the terminal, runs the view until it ends, and then puts the terminal back.
fn run_on_screen(edit game: App) -> ui.Ending {
  (ending, received) = terminal.full_screen(time_to_stop, screen => with ScreenIo = screen.io() {
    ui.run(edit game, screen_options, (edit draft, edit provider) => with ui.View = edit provider {
      view.show(edit draft, now_in_ms())
    })
  })

  // If a signal stopped the program, it exits by that signal once main has returned.
  if received is some(signal) { Signals.exit_with_signal(signal) }
  ending
}

fn main() -> u8 {
  _ = cli.read<Options>("thirteen-strides") catch e { return cli.report(e) }
  var game = App.open(Random.below(1 << 62))
  ending = run_on_screen(edit game) catch e {
    return io.report(1, "thirteen-strides: can't use the terminal: {e}")
  }

  if not save_at_exit(game) { return 1 }
  match ending {
    :quit => 0
    :interrupted => 130  // as a shell reports Ctrl-C
  }
}
