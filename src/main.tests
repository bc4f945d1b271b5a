// How the program takes over the terminal and gives it back. What it then does is tested in play/.
import ./helpers/machine { gun, play, screen_after, type_race }
import ./helpers/running { taps_after_gaps }

with machine

// These let the tests in other files reach main. The first returns the exit code.
pub fn run_game() -> u8 { main() }
pub fn saves_all_at_exit(game: App) -> Bool { save_at_exit(game) }

test "q quits, and the terminal is put back" {
  // If the q were lost, the program would rightly keep running.
  run_as_written()
  Stdin.after(1s, " ")
  Stdin.after(2s, "q")
  expect main() == 0 and Terminal.mode is :normal
  expect Stdout.out.contains("On your marks")
}

test "Ctrl-C isn't a success" {
  run_as_written()
  Stdin.after(1s, "\x03")
  expect main() == 130
}

test "the terminal is put back after SIGTERM" {
  run_as_written()  // If the signal were lost, the program would rightly keep running.
  Signals.after(1s, :term)
  _ = main()
  expect Terminal.mode is :normal and Signals.exit_signal == :term
}

test "it says so if there's no terminal" {
  Terminal.attached = false
  expect main() == 1 and Log.lines.any(line => line.contains("can't use the terminal"))
}

test "Alt with a running key gives up the race" {
  run_as_written()
  type_race(taps_after_gaps(_ => 260).first_items(8))
  Stdin.after(gun + 9 * 260ms, "\x1bf")
  Stdin.after(gun + 4s, "q")
  _ = play(() => {
    expect screen_after(gun + 8 * 260ms + 100ms).contains("Next 1/10")
    expect screen_after(260ms).contains("B  E  T  W  E  E  N")
  })
}
