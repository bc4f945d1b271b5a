// thirteen-strides
//
// Runs the game on the terminal until the player quits.
import cli
import io
import screen_io { ScreenIo }
import terminal
import unix { Process }
import extra/term_ui as ui
import ./app { App }
import ./best_file { KeptBest }
import ./plan { Plan, starting_plan }
import ./plan_file
import ./view

// Run a lap of hurdles by tapping out strides.
data Options is cli.Cli {}

// How long the program has to finish after a signal such as SIGTERM.
const time_to_stop = 5s

// Without Alt, an Esc in the middle of a run of taps is still an Esc.
const screen_options = ui.Options { uses_mouse: false, uses_alt: false }

// The game can still be played if the saved plan can't be read.
fn load() -> App {
  best = KeptBest.open()
  var plan_warning = ""
  saved_plan: Plan? = plan_file.load() catch e {
    plan_warning = "Can't read your plan: {e}"
    none
  }

  has_stand_in = not plan_warning.is_empty()
  var game = App.new(Random.below(1 << 62), best, saved_plan else starting_plan, has_stand_in)
  game.plan_warning = plan_warning
  game
}

// Fails if there's a stand-in, and the player's own plan still can't be read.
fn recheck_plan(edit game: App) {
  if game.has_stand_in { game.end_stand_in(plan_file.load()) }
}

// A plan that hasn't changed isn't saved, since that could undo another window's save. Nor is a
// stand-in, since the file could be repaired at any moment.
fn save_changed_plan(edit game: App) {
  recheck_plan(edit game) catch e {
    if game.plan == game.kept_plan { return }
    game.kept_plan = none
    fail e
  }

  if game.has_stand_in or game.plan == game.kept_plan { return }
  game.kept_plan = none
  plan_file.save(game.plan)
  game.kept_plan = game.plan
  game.plan_warning.clear()
}

// A race has no pause. `ui.elapsed` would stop at Ctrl-Z, and `Clock.monotonic` while the computer
// sleeps.
fn now_in_ms() -> Int { Process.read_clock(:since_boot) / 1_000_000 }

fn show_and_save(edit game: App) {
  was_planning = game.screen is :planning(_)
  view.show(edit game, now_in_ms(), (edit shown) => {
    recheck_plan(edit shown) catch _ {}  // Its warning is already showing.
  })

  if was_planning and game.screen is not :planning(_) {
    save_changed_plan(edit game) catch e { game.plan_warning = "Your plan isn't saved: {e}" }
  }
}

// Tries both files, whatever happens to the first, and returns false if either isn't saved.
fn save_at_exit(edit game: App) -> Bool {
  var best = copy game.best, is_saved = true
  best.save_if_waiting() catch e {
    _ = io.report(1, "thirteen-strides: your best isn't saved: {e}")
    is_saved = false
  }

  save_changed_plan(edit game) catch e {
    _ = io.report(1, "thirteen-strides: your plan isn't saved: {e}")
    is_saved = false
  }

  is_saved
}

// Takes over the terminal, runs the view until it ends, and then puts the terminal back.
fn run_on_screen(edit game: App) -> ui.Ending {
  (ending, received) = terminal.full_screen(time_to_stop, screen => with ScreenIo = screen.io() {
    ui.run(edit game, screen_options, (edit draft, edit provider) => with ui.View = edit provider {
      show_and_save(edit draft)
    })
  })

  // If a signal stopped the program, it exits by that signal once main has returned.
  if received is some(signal) { Signals.exit_with_signal(signal) }
  ending
}

fn main() -> u8 {
  _ = cli.read<Options>("thirteen-strides") catch e { return cli.report(e) }
  var game = load()
  ending = run_on_screen(edit game) catch e {
    return io.report(1, "thirteen-strides: can't use the terminal: {e}")
  }

  if not save_at_exit(edit game) { return 1 }
  match ending {
    :quit => 0
    :interrupted => 130  // as a shell reports Ctrl-C
  }
}
