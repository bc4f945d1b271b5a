// When the best is saved, and what happens as its file is replaced, deleted or damaged.
import file_details
import io
import tasks
import ../app { App }
import ../best_file
import ../helpers/machine {
  best_path, game_folder, gun, play, put_file, screen_after, screen_after_change, screen_at,
  type_each_second, type_lap_at_270_ms_intervals, type_lap_on_beat, wait,
}
import ../helpers/running { Rhythm, lap_on_beat }
import ../helpers/screen_checks { in_seconds }
import ../main { run_game }

with machine

test "a best is saved as soon as it's run, and is there the next time" {
  set_time_limit(120s)
  run_as_written()
  type_lap_at_270_ms_intervals()
  Stdin.after(55500ms, "q")
  (code, was_saved) = play(() => {
    wait(55400ms)
    Fs.files.has(best_path)
  })

  expect code == 0 and was_saved

  Stdin.after(1s, "q")
  expect run_game() == 0 and Stdout.out.contains("51.65\x1b")
  expect App.open(1).best.lap?.time == 5165
}

test "a best is saved even if the player quits on the line" {
  set_time_limit(120s)
  run_as_written()
  type_lap_at_270_ms_intervals()
  Stdin.after(gun + 270ms * 192 + 1ms, each("q", "\x03"))
  _ = run_game()
  expect best_file.load()?.time == 5165
}

test "with a relative XDG_STATE_HOME, a new best is saved under the home folder" {
  set_time_limit(120s)
  run_as_written()
  Env.vars["XDG_STATE_HOME"] = "state"
  type_lap_at_270_ms_intervals()
  Stdin.after(55500ms, "q")
  expect run_game() == 0 and Fs.files.keys() == [best_path] and not io.exists("state")
  expect App.open(1).best.lap?.time == 5165
}

test "a best is read and saved through a link to an ordinary file" {
  other: Path = "{game_folder}/other"
  best_file.save(Rhythm.steady.lap())
  io.rename(best_path, other)
  file_details.make_symlink(other, best_path)
  expect best_file.load() == Rhythm.steady.lap()

  best_file.save(Rhythm.brisk.lap())
  expect best_file.load() == Rhythm.brisk.lap() and io.is_same_file(best_path, other)
}

test "the player is told if a best can't be saved" {
  set_time_limit(120s)
  run_as_written()
  Fs.free_bytes = 0
  type_lap_at_270_ms_intervals()
  Stdin.after(60s, "q")
  expect run_game() == 1 and Stdout.out.contains("Your best isn't saved")
  expect Log.lines.any(line => line.contains("your best isn't saved"))
}

test "a lap that's slower than one from another window isn't called a personal best" {
  set_time_limit(120s)
  run_as_written()
  type_lap_at_270_ms_intervals()
  faster = Rhythm.brisk.lap()
  screen = screen_after_change(58s, () => best_file.save(faster))
  expect faster.time < 5165 and screen.contains("in 51.65")
  expect screen.contains("Against your best: +")
}

test "a faster lap that's saved during a race doesn't count in that race, and stays on file" {
  set_time_limit(120s)
  run_as_written()
  type_lap_on_beat(300)
  type_each_second(["\x1b", "q"], start: gun + 55s)
  (code, _) = play(() => {
    wait(gun + 500ms)
    best_file.save(lap_on_beat(260))
    results = screen_after(55s)
    expect results.contains("in 51.23") and results.contains("A new personal best!")
    expect screen_after(1s).contains("Personal best 51.23")
  })

  expect code == 0 and best_file.load()?.time == 5011
}

test "after the best is deleted at the title, there's none to beat, and any lap is saved" {
  set_time_limit(120s)
  run_as_written()
  best_file.save(lap_on_beat(260))
  (beat, time) = each((300, 5123), (260, 5011))
  type_lap_on_beat(beat)
  screen = screen_after_change(58s, () => io.remove(best_path))
  expect screen.contains("in {in_seconds(time)}") and screen.contains("A new personal best!\n")
  expect not screen.contains("Old best") and best_file.load()?.time == time
}

test "a best that's deleted during a race is still the one to beat, until the next race" {
  set_time_limit(120s)
  run_as_written()
  best_file.save(lap_on_beat(260))
  type_lap_on_beat(300)
  type_each_second([" ", "q"], start: gun + 55s)
  (code, _) = play(() => {
    wait(gun + 500ms)
    io.remove(best_path)
    results = screen_after(55s)
    expect results.contains("in 51.23") and results.contains("Against your best: +1.12")
    expect not Fs.files.has(best_path)

    next_race = screen_after(1s)
    expect next_race.contains("On your marks") and not next_race.contains("Best")
  })

  expect code == 0 and not Fs.files.has(best_path)
}

test "a best whose file is damaged at the title is still the one to beat" {
  set_time_limit(120s)
  run_as_written()
  best_file.save(lap_on_beat(260))
  type_lap_on_beat(300)
  screen = screen_after_change(58s, () => put_file(best_path, "\{"))
  expect screen.contains("in 51.23") and screen.contains("Against your best: +1.12")
  expect Fs.files[best_path] == "\{"
}

test "a best that's waiting to be saved is kept, and is saved as the next race starts" {
  set_time_limit(120s)
  run_as_written()
  put_file(best_path, "\{")
  type_lap_on_beat(260)
  Stdin.after(58s, " ")
  Stdin.after(58_050ms, "\x1b")
  (title, saved) = tasks.all(
    () => screen_at(59s),
    () => {
      wait(57s)
      expect Stdout.out.contains("Your best isn't saved")
      io.remove(best_path)
      wait(1010ms)
      best_file.load()
    },
  )
  expect saved?.time == 5011 and Stdout.out.contains("Best 50.11")
  expect title.contains("Personal best 50.11") and not title.contains("best.json")
}
