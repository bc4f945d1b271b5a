// thirteen-strides
//
// Runs the game on the terminal until the player quits.
import cli
import io
import screen_io { ScreenIo }
import terminal
import extra/term_ui as ui
import ./app { App }
import ./best_file
import ./lap { Lap }
import ./view

// Run a lap of hurdles by tapping out strides.
data Options is cli.Cli {}

// How long the program has to finish after a signal such as SIGTERM.
const time_to_stop = 5s

// Without Alt, an Esc in the middle of a run of taps is still an Esc.
const screen_options = ui.Options { uses_mouse: false, uses_alt: false }

const save_delay = 100ms

// `tried` is the last best that was loaded, or that a save was tried for.
type State { app: App, tried: Lap?, is_unsaved: Bool = false }

// The game can still be played if the saved best can't be read.
fn load() -> State {
  var warning = ""
  best: Lap? = best_file.load() catch e {
    warning = "Can't read your best: {e}"
    none
  }

  var app = App.new(Random.below(1 << 62), best)
  app.warning = warning
  State { app, tried: best }
}

// If the file can't be read now, the race goes ahead. Saving a new best will report the trouble.
fn saved_best() -> Lap? {
  best_file.load() catch _ { none }
}

fn save(edit state: State) {
  best = state.app.best else return
  (state.tried, state.is_unsaved) = (best, true)
  best_file.save(best)
  state.is_unsaved = false
  state.app.warning.clear()
}

// A save that fails is tried again when the program ends.
fn autosave(edit state: State) {
  if state.app.best != state.tried and ui.every("save", save_delay) {
    save(edit state) catch e { state.app.warning = "Your best isn't saved: {e}" }
  }
}

// Takes over the terminal, runs the view until it ends, and then puts the terminal back.
fn run_on_screen(edit state: State) -> ui.Ending {
  (ending, received) = terminal.full_screen(time_to_stop, screen => with ScreenIo = screen.io() {
    ui.run(edit state, screen_options, (edit draft, edit provider) => with ui.View = edit provider {
      view.show(edit draft.app, saved_best)
      autosave(edit draft)
    })
  })

  // If a signal stopped the program, it exits by that signal once main has returned.
  if received is some(signal) { Signals.exit_with_signal(signal) }
  ending
}

fn main() -> u8 {
  _ = cli.read<Options>("thirteen-strides") catch e { return cli.report(e) }
  var state = load()
  ending = run_on_screen(edit state) catch e {
    return io.report(1, "thirteen-strides: can't use the terminal: {e}")
  }

  if state.is_unsaved or state.app.best != state.tried {
    save(edit state) catch e {
      return io.report(1, "thirteen-strides: your best isn't saved: {e}")
    }
  }

  match ending {
    :quit => 0
    :interrupted => 130  // as a shell reports Ctrl-C
  }
}
