// The starting plan stands in for one that can't be read, until that's repaired or deleted.
import io
import ../helpers/machine {
  plan_path, play, put_file, screen_after, screen_after_change, type_each_second, wait,
}
import ../helpers/screen_checks { shows }
import ../plan_file

with machine

// As a player would write it, so that a save would show even if it kept the plan.
pub const mistyped_plan =
  `{ "counts": [20, 13, 13, 13, 13, 14, 14, 15, 15, 21], "effort": "steady" }`

pub const repaired_text = mistyped_plan.replace("21", "16")
const hard_plan_text = `{ "counts": [20, 13, 13, 13, 13, 14, 14, 15, 15, 16], "effort": "hard" }`

// Returns the screen at 2 s, in a game whose plan is mistyped until half a second in.
fn screen_after_repair() -> Text {
  put_file(plan_path, mistyped_plan)
  screen = screen_after_change(2s, () => put_file(plan_path, repaired_text))
  expect Stdout.out.contains("Can't read your plan")
  screen
}

// Starts the game with a mistyped plan. `meanwhile` begins half a second in.
fn play_with_stand_in<E>(meanwhile: concurrent fn() fails E) -> u8 {
  put_file(plan_path, hard_plan_text.replace("16", "21"))
  (code, _) = play(() => {
    expect screen_after(500ms).contains("Can't read your plan")
    meanwhile()
  })

  code
}

test "a plan that's repaired at the title is the one that P shows, and that's then edited" {
  run_as_written()
  Stdin.after(1s, "p")
  Stdin.after(2050ms, "\x1b[C\x1b")
  screen = screen_after_repair()
  expect shows(screen, "10 16") and not screen.contains("plan.json")
  expect plan_file.load()?.counts == [21, 13, 13, 13, 13, 14, 14, 15, 15, 16]
}

test "a plan that's repaired is the one that's raced, from the title or an edited stand-in" {
  run_as_written()
  Stdin.after(100ms, each("", "p\x1b[C", "p\x1b[C\x1b"))
  Stdin.after(1s, " ")
  expect shows(screen_after_repair(), "20L 13L 13L 13L 13L 14R 14L 15L 15L 16R")
  expect Fs.files[plan_path] == repaired_text
}

test "a repaired plan is raced at its own effort, and is left byte for byte as it was written" {
  run_as_written()
  type_each_second([" ", "q"])
  code = play_with_stand_in(() => {
    put_file(plan_path, hard_plan_text)
    screen = screen_after(1s)
    expect shows(screen, "20L 13L 13L 13L 13L 14R 14L 15L 15L 16R") and screen.contains("HARD")
    expect screen.contains("(240 ms)") and screen.contains("Good for 18 strides")
  })

  expect code == 0 and Fs.files[plan_path] == hard_plan_text
}

test "a plan that's repaired while the stand-in is being edited is kept, and the warning goes" {
  run_as_written()
  Stdin.after(100ms, "p\x1b[C")
  Stdin.after(1s, "\x1b")
  screen = screen_after_repair()
  expect screen.contains("P to plan") and not screen.contains("plan.json")
  expect Fs.files[plan_path] == repaired_text
}

test "quitting leaves a repaired plan as it was written, and is a success" {
  run_as_written()
  put_file(plan_path, mistyped_plan)
  Stdin.after(100ms, "p\x1b[C" + each("", "\x1b", " "))
  Stdin.after(1s, "q")
  (code, _) = play(() => {
    wait(500ms)
    put_file(plan_path, repaired_text)
  })

  expect code == 0 and Fs.files[plan_path] == repaired_text
}

test "a stand-in ends once its file is found to be gone, and then the last save wins" {
  run_as_written()
  type_each_second(["p", "\x1b", "p\x1b[C\x1b", "q"])
  edited = `{"counts":[21,13,13,13,13,13,14,14,15,15],"effort":"steady"}`
  code = play_with_stand_in(() => {
    io.remove(plan_path)
    screen = screen_after(1s)
    expect screen.contains("< 20 >") and not screen.contains("plan.json")

    put_file(plan_path, hard_plan_text)
    expect screen_after(1s).contains("P to plan") and Fs.files[plan_path] == hard_plan_text
    wait(1s)
    expect Fs.files[plan_path] == edited
  })

  expect code == 0 and Fs.files[plan_path] == edited
}

test "a plan that's damaged in a new way keeps its first warning until a save is tried" {
  run_as_written()
  type_each_second(["p", "\x1b[C\x1b", "q"])
  code = play_with_stand_in(() => {
    put_file(plan_path, "junk")
    opened = screen_after(1s)
    expect opened.contains("< 20 >") and shows(opened, "its counts must be 18 to 26")

    closed = screen_after(1s)
    expect closed.contains("Your plan isn't saved") and shows(closed, "must be JSON")
  })

  expect code == 1 and Fs.files[plan_path] == "junk"
}
