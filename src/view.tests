// The keys of a race, and the window and its footer. The other screens are tested in play/.
import ./app { set_warnings }
import ./helpers/headless { Game, down, left, right, up }
import ./helpers/machine

with machine

type Move = run(steps: Steps, interval: u8) | key(Pressed) | wait(u16) | resize(u8, u8)
type Steps = Int where 0 <= it <= 60

table Pressed | bytes: Str {
  left        | "f"
  right       | "j"
  push        | "k"
  ease        | "d"
  add         | "a"
  subtract    | "s"
  open_plan   | "p"
  next_hurdle | "\x1b[B"
  fewer       | "\x1b[D"
  start       | " "
  give_up     | "\x1b"
}

test "Space calls the runners to their marks, and taps before the gun do nothing" {
  var game = Game.new()
  expect game.screen().contains("to race")
  expect game.press(" ").contains("On your marks")
  expect game.press("fj", after: 2399ms).contains("Set...") and game.strides() == 0
  expect game.press("", after: 1ms).contains("GO!")
}

test "letters, capitals and arrows all run" {
  var game = Game.at_the_gun()
  for key in ["f", "j", "F", "J", left, right] { _ = game.press(key, after: 280ms) }
  expect game.strides() == 6
}

test "holding a key takes one stride, and asks for the other foot" {
  var game = Game.at_the_gun()
  for _ in 0..20 { _ = game.press("f", after: 30ms) }
  expect game.strides() == 1 and game.screen().contains("Other foot!   J")
}

test "the key that's asked for is the next foot's" {
  var game = Game.at_the_gun()
  expect game.screen().contains("GO!     F")
  expect game.press("j").contains("Other foot!   F")
}

test "effort changes the stride at once" {
  var game = Game.at_the_gun()
  expect game.screen().contains("1.39 m")
  expect game.press("kk").contains("1.46 m") and game.screen().contains("HARD")
  expect game.press("ddd").contains("1.32 m") and game.screen().contains("EASY")
}

test "the up and down arrows change the effort too" {
  var game = Game.at_the_gun()
  expect game.press(up).contains("HARD")
  expect game.press(down).contains("STEADY")
}

test "Esc gives up the race" {
  var game = Game.at_the_gun()
  expect game.press("\x1b").contains("to race")
}

test "a runner who's left in the blocks is shown to be last" {
  var game = Game.at_the_gun()
  expect game.screen().lines()[0].contains("1st")
  expect game.press("", after: 1s).lines()[0].contains("4th")
}

test "a rival who's out of sight is shown at the edge" {
  var game = Game.at_the_gun()
  expect game.press("", after: 10s).lines()[4].ends_with(" m >")
}

test "a small terminal is asked to grow" {
  var game = Game.new(each((79, 24), (80, 23), (20, 2)))
  expect game.screen().contains("Enlarge to 80 x 24")
}

test "no mix of taps, waits and window sizes breaks the screen" (moves: List<Move>) {
  set_time_limit(120s)
  var game = Game.at_the_gun()
  for move in moves.first_items(12) {
    match move {
      :run(steps, interval) => _ = game.tap_at_interval(steps, 2ms * Int(interval))
      :key(key) => _ = game.press(key.bytes)
      :wait(ms) => _ = game.press("", after: 1ms * Int(ms))
      :resize(columns, rows) => game.session.resize((columns, rows))
    }
  }

  game.session.resize((80, 24))
  expect game.screen().contains("Q to quit") or game.screen().contains("Q quit")
}

test "a warning is shown with its reason" {
  var game = Game.new()
  set_warnings(
    edit game.state,
    `Your best isn't saved: "/home/ann/.local/state/thirteen-strides/best.json": the disk is full`,
  )
  expect game.screen().contains("is full")
}

test "a warning of any length is shown whole, and leaves the keys in view" {
  var game = Game.new()
  if each(false, true) { _ = game.race_at_interval(270ms) }
  for depth in 0..30 {
    set_warnings(
      edit game.state,
      `Can't read your best: "` + "/folder".repeat(depth) + `": access is denied`,
    )
    screen = game.screen()
    expect screen.words().list().join("").ends_with(game.state.best.warning.replace(" ", ""))
    expect screen.contains("Q to quit")
  }
}

test "both warnings fit below each screen, without covering any of it" {
  var game = Game.new()
  _ = game.race_at_interval(270ms)
  before = game.press(each("", "p", "\x1b"))
  folder = "/home/ann/.local/state/thirteen-strides"
  set_warnings(
    edit game.state,
    "Your best isn't saved: \"{folder}/best.json\": the disk is full",
    "Your plan isn't saved: \"{folder}/plan.json\": the disk is full",
  )
  expect game.screen().words().list().join(" ")
    == [before.words().list().join(" "), game.state.best.warning, game.state.plan.warning].join(" ")
}
