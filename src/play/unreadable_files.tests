// Whatever is in place of either saved file, the game warns, plays on and leaves it alone.
import file_details
import io
import json
import ../app { App }
import ../best_file
import ../helpers/machine {
  best_path, game_folder, plan_path, put_file, screen_after_change, screen_at,
  type_lap_at_270_ms_intervals,
}
import ../helpers/running { Rhythm }
import ../helpers/screen_checks { shows }
import ../lap { Lap }
import ../main { run_game }
import ../plan { starting_plan }
import ../plan_file
import ./saved_plan { edit_plan, edited_plan }

with machine

table Obstacle   | reason: Str {
  pipe           | "it's a pipe"
  folder         | "it's a folder"
  link_to_pipe   | "it's a pipe"
  link_to_folder | "it's a folder"
  link_to_device | "it's a pipe, a socket or a device"
  link_to_junk   | "must be JSON"
  link_to_itself | "the path or the operation is invalid"
  broken_link    | "it's a link to a file that doesn't exist"
  junk           | "must be JSON"
  impossible_lap | "nobody could run its lap"
  forbidden      | "access is denied"
}

fn put_in_place(obstacle: Obstacle, file: Path = best_path) {
  other: Path = "{game_folder}/other"
  io.make_private_folders(game_folder)
  match obstacle {
    :pipe => file_details.make_pipe(file, 0o600)
    :folder => io.make_folders(file)
    :link_to_pipe => file_details.make_pipe(other, 0o600)
    :link_to_folder => io.make_folders(other)
    :link_to_device => file_details.make_symlink("/dev/null", file)
    :link_to_junk => io.save(other, "junk")
    :link_to_itself => file_details.make_symlink(file, file)
    :broken_link => file_details.make_symlink(other, file)
    :junk => io.save(file, "junk")
    :impossible_lap => io.save(file, json.encode(Lap { ..Rhythm.steady.lap(), run_in: 0 }))
    :forbidden => {
      io.save(file, json.encode(Rhythm.mashing.lap()))
      file_details.chmod(file, 0o200)
    }
  }

  if io.exists(other) { file_details.make_symlink(other, file) }
}

fn write_count_of_11() {
  io.make_private_folders(game_folder)
  io.save(plan_path, json.encode(starting_plan).replace("15]", "11]"))
}

// Whatever a save could change: the names in the folder, what each is, and every file's contents.
fn disk_state() -> Text {
  entries = io.list(game_folder).map(entry => (entry.name, entry.stat.kind, entry.stat.inode))
  "{entries} {Fs.files}"
}

test "a saved best of 0.00 s gets a warning, and isn't shown as the time to beat" {
  run_as_written()
  split = `{"time":0,"strides":0,"lead":"left","clearance":"clean"}`
  Fs.files[best_path] =
    concat([`{"splits":[`, "{split},".repeat(9), split, `],"run_in":0,"time":0}`])
  Stdin.after(1s, "q")
  expect run_game() == 0 and not Stdout.out.contains("Personal best")
  expect Stdout.out.contains("Can't read your best: ")
  expect App.open(1).best.warning
    == "Can't read your best: \"{best_path}\": nobody could run its lap"
}

test "the game starts with a warning if the saved best is damaged" {
  run_as_written()
  put_file(best_path, "shopping list")
  Stdin.after(1s, "q")
  expect run_game() == 0 and Stdout.out.contains("Can't read your best")
  expect Fs.files[best_path] == "shopping list"
}

test "the warning about a damaged best has its whole path, and the reason" {
  run_as_written()
  put_file(best_path, "junk")
  screen = screen_at(1s)
  expect shows(screen, "\"{best_path}\": must be JSON, but has a syntax error at byte 0")
}

test "with a named pipe for a best, the title has a warning with its whole path" {
  run_as_written()
  put_in_place(:pipe)
  screen = screen_at(1s)
  expect screen.contains("to race")
  expect shows(screen, "Can't read your best: \"{best_path}\": it's a pipe")
}

test "with a named pipe for a best, a lap can be run, and quitting says why it isn't saved" {
  set_time_limit(120s)
  run_as_written()
  put_in_place(:pipe)
  type_lap_at_270_ms_intervals()
  Stdin.after(58s, "q")
  expect run_game() == 1 and Stdout.out.contains("A new personal best!")
  expect Log.lines.any(line => line.contains("isn't saved: \"{best_path}\": it's a pipe"))
  expect io.stat(best_path)?.kind == :pipe
}

test "whatever can't be read, each warning has its whole path and why, and it's left untouched" {
  obstacle = each(Obstacle.all)
  put_in_place(obstacle)
  before = disk_state()
  trouble = "\"{best_path}\": {obstacle.reason}"
  expect App.open(1).best.warning.starts_with("Can't read your best: {trouble}")

  var refusal = ""
  best_file.save(Rhythm.brisk.lap()) catch e { refusal = "{e}" }
  expect refusal.starts_with(trouble) and disk_state() == before
}

test "whatever can't be read, and whenever it appears, a race starts" {
  run_as_written()
  (obstacle, is_there_first) = (each(Obstacle.all), each(true, false))
  if is_there_first { put_in_place(obstacle) }
  Stdin.after(1s, " ")
  screen = screen_after_change(1100ms, () => {
    if not is_there_first { put_in_place(obstacle) }
  })

  expect screen.contains("On your marks")
}

test "a plan that can't be read gets a warning, is left untouched, and fails only after an edit" {
  run_as_written()
  obstacle = each(Obstacle.all.filter(obstacle => obstacle is not :impossible_lap))
  put_in_place(obstacle, plan_path)
  before = disk_state()
  trouble = "\"{plan_path}\": {obstacle.reason}"
  expect App.open(1).plan.current == starting_plan and App.open(1).best.warning == ""
  expect App.open(1).plan.warning.starts_with("Can't read your plan: {trouble}")

  (keys, is_edited) = each(("p", false), (edit_plan, true), (edit_plan + " ", true))
  Stdin.after(1s, keys)
  Stdin.after(2s, "q")
  expect run_game() == u8(is_edited) and disk_state() == before
  expect Log.lines.any(line => line.contains("your plan isn't saved: {trouble}")) == is_edited
}

test "a save that failed is tried again on quitting" {
  run_as_written()
  write_count_of_11()
  Stdin.after(100ms, edit_plan + "\x1b")
  screen = screen_after_change(1s, () => io.remove(plan_path))
  expect screen.contains("Your plan isn't saved") and plan_file.load() == edited_plan
}

test "a plan outside the limits and a damaged best each get their own warning" {
  run_as_written()
  write_count_of_11()
  put_in_place(:junk)
  screen = screen_at(1s)
  expect shows(screen, "Can't read your best: \"{best_path}\": must be JSON")
  expect shows(screen, "Can't read your plan: \"{plan_path}\": its counts must be 18 to 26")
}

test "whichever file can't be read, the other is saved, and each failure is reported" {
  set_time_limit(120s)
  run_as_written()
  (is_plan_bad, is_best_bad) = each((true, false), (false, true), (true, true))
  if is_plan_bad { write_count_of_11() }
  if is_best_bad { put_in_place(:junk) }
  Stdin.after(500ms, "p\x1b[C")
  type_lap_at_270_ms_intervals()
  Stdin.after(58s, "p\x1b[C")
  screen = screen_at(59s)
  expect screen.contains("< 22 >") and Stdout.out.contains("A new personal best!")

  for (name, is_bad) in [("plan", is_plan_bad), ("best", is_best_bad)] {
    expect screen.contains("Your {name} isn't saved") == is_bad
    expect Log.lines.any(line => line.contains("your {name} isn't saved")) == is_bad
  }

  expect App.open(1).plan.current.counts[0] == if is_plan_bad { 20 } else { 22 }
  expect App.open(1).best.lap?.time == if is_best_bad { none } else { 5165 }
}
