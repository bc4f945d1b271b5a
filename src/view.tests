// A Session runs the view with no terminal.

type Game { state: App, session: ui.Session }

fn Game.new(size: (Int, Int) = (80, 24)) -> Game {
  var game = Game { state: App.new(1), session: ui.Session.new(size) }
  _ = game.screen()
  game
}

fn Game.screen(edit self) -> Text {
  edit state = @state
  @session.render((edit provider) => with ui.View = edit provider { show(edit state) }).text()
}

// Waits, types the keys, and returns the screen.
fn Game.press(edit self, keys: Str, after: Duration = 0s) -> Text {
  @session.advance(after)
  @session.send_keys(keys, uses_alt: false)
  @screen()
}

fn Game.at_the_gun() -> Game {
  var game = Game.new()
  _ = game.press(" ")
  _ = game.press("", after: 2400ms)
  game
}

// Alternates the keys, starting with the left foot, and returns the last screen.
fn Game.run(edit self, steps: Int, gap: Duration) -> Text {
  for step in 0..steps {
    _ = @press(if step % 2 == 0 { "f" } else { "j" }, after: gap)
  }

  @screen()
}

fn Game.strides(self) -> Int? {
  if @state.screen is :racing(heat) { heat.race.player.strides } else { none }
}

test "Space calls the runners to their marks, and taps before the gun do nothing" {
  var game = Game.new()
  expect game.screen().contains("to race")
  expect game.press(" ").contains("On your marks")
  expect game.press("fj", after: 2399ms).contains("Set...") and game.strides() == 0
  expect game.press("", after: 1ms).contains("GO!")
}

test "letters, capitals and arrows all run" {
  var game = Game.at_the_gun()
  for key in ["f", "j", "F", "J", "\x1b[D", "\x1b[C"] { _ = game.press(key, after: 280ms) }
  expect game.strides() == 6
}

test "holding a key takes one stride, and asks for the other foot" {
  var game = Game.at_the_gun()
  for _ in 0..20 { _ = game.press("f", after: 30ms) }
  expect game.strides() == 1 and game.screen().contains("Other foot!   J")
}

test "effort changes the stride at once" {
  var game = Game.at_the_gun()
  expect game.screen().contains("1.39 m")
  expect game.press("kk").contains("1.46 m") and game.screen().contains("HARD")
  expect game.press("ddd").contains("1.32 m") and game.screen().contains("EASY")
}

test "the forecast names the count and the leg that the hurdle is then taken with" {
  var game = Game.at_the_gun()
  expect game.run(18, 262ms).contains("20 strides   LEFT leads   on the mark")
  expect game.run(3, 262ms).contains("Hurdle 1: clean after 20 strides, at 5.51")
}

test "the advice says which way to steer" {
  var close = Game.at_the_gun(), far = Game.at_the_gun()
  expect close.run(18, 270ms).contains("too close: tap faster")
  expect far.run(18, 280ms).contains("too far: tap slower")
}

test "Esc gives up the race" {
  var game = Game.at_the_gun()
  expect game.press("\x1b").contains("to race")
}

test "a small terminal is asked to grow" {
  var game = Game.new(each((79, 24), (80, 23), (20, 2)))
  expect game.screen().contains("Enlarge to 80 x 24")
}
