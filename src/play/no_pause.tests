// A race has no pause: its clock runs on while the game is suspended, or has no room to draw.
import sim
import tasks
import unix { InputMode, Process, Stream, Terminal }
import ../best_file
import ../helpers/machine { gun, play, screen_after, screen_at, type_race, wait }
import ../helpers/running { taps_after_gaps }
import ../helpers/screen_checks { in_seconds }

with machine

// A FakeTerminal comes straight back from Ctrl-Z. Here the game stays stopped for `time_away`.
shared type Shell { time_away: Duration, mode: InputMode = :normal }

Shell is Terminal {
  fn is_terminal(self, _of: Stream) -> Bool { true }
  fn size(self, _of: Stream) -> Terminal.size { :ok(80, 24) }
  fn set_exit_sequence(self, _bytes: [u8]) {}
  fn redirect_output(self) -> Terminal.redirect_output { :done }
  fn restore_output(self) {}

  fn set_input_mode(edit self, mode: InputMode) -> Terminal.set_input_mode {
    if mode is :stopped { Timer.block_core(@time_away) }
    :done(replace(edit @mode, if mode is :stopped { :normal } else { mode }))
  }
}

// The ways for the game to stand still while time passes.
type Absence = ctrl_z | stop_signal | computer_asleep

// How much of that time the test's own clock counts. Like a real timer, it stops during sleep.
fn Absence.awake_for(self, length: Duration) -> Duration {
  if self is :computer_asleep { 0s } else { length }
}

// In hundredths of a second.
type SinceMarks = Int where 1 <= it <= 400
type TimeAway = Int where 1 <= it <= 360_000

// Like `screen_at`, but the game is away from `start`, for `length`.
fn screen_after_absence(time: Duration, way: Absence, start: Duration, length: Duration) -> Text {
  sim.set_max_delay(0ms)  // A task that's resumed late would move a key by a few milliseconds.
  if way is :ctrl_z { Stdin.after(start, "\x1a") }
  if way is not :computer_asleep { Signals.after(start + length, :cont) }
  with Terminal = Shell { time_away: length } {
    (screen, _) = tasks.all(
      () => screen_at(time),
      () => {
        wait(start)
        if way is :stop_signal { Timer.block_core(length) }
        if way is :computer_asleep { Process.time_asleep += length }
      },
    )
    screen
  }
}

// Taps at 260 ms, but is away for most of the 10 s before the ninth tap. Returns the screen
// `delay` after the last tap that's made.
fn screen_after_break(way: Absence, taps: Size, delay: Duration) -> Text {
  (lap_taps, length) = (taps_after_gaps(number => if number == 9 { 10_000 } else { 260 }), 9800ms)
  var typed = copy lap_taps.first_items(taps)
  for edit tap in typed[8..] { tap.time -= (length - way.awake_for(length)).ms() }
  type_race(typed)

  (eighth, last) = (gun + 1ms * typed[7].time, gun + 1ms * typed[typed.size - 1].time)
  screen_after_absence(last + delay, way, start: eighth + 100ms, length)
}

fn resize_at(time: Duration, columns: Int, rows: Int) {
  Terminal.after(time, columns, rows)
  Signals.after(time, :winch)
}

test "after Ctrl-Z on your marks, the gun still goes" {
  run_as_written()
  Stdin.after(1s, " ")
  screen = screen_after_absence(11_110ms, :ctrl_z, start: 1100ms, length: 10s)
  expect screen.lines()[0].ends_with("4th      7.70") and screen.contains("GO!")
}

test "however the game is suspended, the runner has stopped" {
  run_as_written()
  expect screen_after_break(each(Absence.all), taps: 9, delay: 10ms).contains("3.5 m/s")
}

test "however the game is suspended, that time counts in the lap that's saved" {
  set_time_limit(120s)
  run_as_written()
  screen = screen_after_break(each(Absence.all), taps: 999, delay: 2s)
  expect screen.contains("You finish 4th in 60.87") and best_file.load()?.time == 6087
}

test "the clock has the time that really passed" (way: Absence, left: SinceMarks, away: TimeAway) {
  set_time_limit(120s)
  run_as_written()
  (start, length) = (1s + 10ms * left, 10ms * away)
  Stdin.after(1s, " ")

  // Any key redraws the screen.
  time = start + way.awake_for(length) + 500ms
  Stdin.after(time, "x")
  top = copy screen_after_absence(time + 1ms, way, start, length).lines()[0]
  since_gun = max(start + length + 500ms - gun, 0s)
  expect top.ends_with(" {in_seconds(since_gun.ms() / 10)}")
}

test "the race goes on while the window is too small, and is centered in a large one" {
  run_as_written()
  sim.set_max_delay(0ms)
  Stdin.after(1s, " ")
  resize_at(gun, 40, 10)
  resize_at(gun + 5s, 100, 30)
  Stdin.after(gun + 6s, "q")
  _ = play(() => {
    expect screen_after(gun + 1s, 40, 10).contains("Enlarge to 80 x 24")

    // The game's name is one column into its first row.
    screen = screen_after(4s + 5ms, 100, 30)
    top = screen.lines()[3]
    expect top.starts_with(" ".repeat(10 + 1) + "THIRTEEN") and top.ends_with("4th      5.00")
    expect screen.contains("GO!")
  })
}
