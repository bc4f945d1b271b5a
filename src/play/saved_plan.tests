// When the plan is saved, and whose save wins.
import ../app { App }
import ../helpers/machine { plan_path, play, screen_after_change, screen_at, wait }
import ../main { run_game }
import ../plan { Plan, starting_plan }
import ../plan_file

with machine

// Opens the plan, and makes it 18 to the first hurdle at a hard effort.
pub const edit_plan = "p\x1b[D\x1b[Dk"
pub const edited_plan = Plan { counts: [18, 13, 13, 13, 13, 13, 14, 14, 15, 15], effort: :hard }

test "a changed plan is saved on quitting from its screen, and is raced to the next time" {
  run_as_written()
  Stdin.after(1s, edit_plan)
  (key, code) = each(("q", 0), ("\x03", 130))
  Stdin.after(2s, key)
  expect run_game() == code
    and App.open(1).plan.current == edited_plan
    and Fs.files.keys() == [plan_path]

  Stdin.after(200ms, " ")
  screen = screen_at(1s)
  expect screen.contains("Call 18") and screen.contains("HARD")
}

test "a changed plan is saved after a signal" {
  run_as_written()
  Stdin.after(1s, edit_plan)
  Signals.after(2s, :term)
  _ = run_game()
  expect plan_file.load() == edited_plan
}

test "a plan is saved on leaving its screen, and not before, and a later save then wins" {
  run_as_written()
  Stdin.after(100ms, edit_plan)
  Stdin.after(1s, each("\x1b", " ", "\r", " \x1bp"))
  Stdin.after(3s, "q")
  (code, seen) = play(() => {
    wait(900ms)
    before = plan_file.load()
    wait(1s)
    after = plan_file.load()
    plan_file.save(starting_plan)
    (before, after)
  })

  expect code == 0 and seen == (none, edited_plan) and plan_file.load() == starting_plan
}

test "a window saves over another's plan only if its own has changed" {
  run_as_written()
  (keys, is_changed) = each(("p", false), ("pkd", false), (" ksa", false), ("pk", true))
  Stdin.after(1s, keys)
  Stdin.after(1500ms, "\x1b")
  _ = screen_after_change(2s, () => plan_file.save(edited_plan))
  expect plan_file.load()
    == if is_changed { Plan { ..starting_plan, effort: :hard } } else { edited_plan }
}
