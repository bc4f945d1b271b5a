// Helpers that run the real main on the fake machine. Time is simulated, so waiting takes no time.
import sim
import tasks
import extra/tui
import ../main { run_game }
import ./running { Tap, key_for, taps_after_gaps, taps_at_interval }

pub const game_folder: Path = "/home/ann/.local/state/thirteen-strides"
pub const best_path = "/home/ann/.local/state/thirteen-strides/best.json"
pub const plan_path = "/home/ann/.local/state/thirteen-strides/plan.json"

// When the gun goes, in a race that `type_race` starts.
pub const gun = 3400ms

with machine

// As a player would, with an editor.
pub fn put_file(path: Str, contents: Str) { Fs.files[path] = copy contents.bytes }

// The first is typed a second after `start`.
pub fn type_each_second(keys: [Str], start: Duration = 0s) {
  for index, typed in keys { Stdin.after(start + 1s * (index + 1), typed) }
}

// Presses Space a second from now, and then types each tap at its time.
pub fn type_race(taps: [Tap]) {
  Stdin.after(1s, " ")
  for tap in taps { Stdin.after(gun + 1ms * tap.time, key_for(tap.foot)) }
}

// Runs 51.65. It taps for 52 s, which is long enough to finish but not to reach the results.
pub fn type_lap_at_270_ms_intervals() { type_race(taps_at_interval(193, 270)) }

pub fn type_lap_on_beat(beat: Size) {
  sim.set_max_delay(0ms)  // A task that's resumed late would move a key by a few milliseconds.
  type_race(taps_after_gaps(_ => beat))
}

// Runs the game with `meanwhile` beside it, and returns its exit code and what that returns. Keys
// have to be scheduled first, and include one that quits.
pub fn play<T, E>(meanwhile: concurrent fn() -> T fails E) -> (u8, T) {
  tasks.all(() => run_game(), () => meanwhile())
}

pub fn wait(time: Duration) { _ = tasks.sleep(time) }

// Waits, and returns what's on the terminal.
pub fn screen_after(time: Duration, columns: Size = 80, rows: Size = 24) -> Text {
  wait(time)
  var pane = tui.Pane.new(columns, rows, 0)
  _ = pane.push(copy Stdout.out)
  pane.frame(0).text()
}

// Runs the game, returns the screen at `time`, and quits.
pub fn screen_at(time: Duration) -> Text {
  Stdin.after(time + 100ms, "q")
  play(() => screen_after(time)).1
}

// Like `screen_at`, but makes `change` half a second in.
pub fn screen_after_change<E>(time: Duration, change: concurrent fn() fails E) -> Text {
  Stdin.after(time + 100ms, "q")
  (_, screen) = play(() => {
    wait(500ms)
    change()
    screen_after(time - 500ms)
  })

  screen
}
