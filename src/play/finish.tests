// The results, and how they compare with the best and the plan.
import ../helpers/headless { Game, down, right }
import ../helpers/machine
import ../helpers/screen_checks { words_in }

with machine

// Returns the results' column of planned counts.
fn plan_in_results(screen: Str) -> Text {
  screen.lines()[6..16].map(line => line.words().list()[1]).join(" ")
}

test "the results follow the finish, with each split and stride count beside the rivals'" {
  var game = Game.at_the_gun()
  finished = game.finish_at_interval(270ms)
  expect game.press(" fj").contains("Finished in 51.65")

  screen = game.press("", after: 1500ms)
  expect screen.contains("You finish 3rd in 51.65")
  rows = screen.lines().map(line => line.words().list().join(" "))
  expect rows[4] == "1 Okafor 2 Lindqvist 3 YOU 4 Baptiste"
  expect rows[6].words().list()[6..8] == ["5.67", "20LX"]
  expect rows[15].words().list()[6..8] == ["5.22", "18Ls"]
  expect rows[16].words().list()[5..7] == ["5.93", "{finished.run_in}"]
  expect rows[17].words().get(3) == "51.65"

  // The player's fingers may still be running.
  expect game.press("fjfjdk") == screen
  expect game.press(" ").contains("On your marks") and game.strides() == 0
}

test "a runner who wanders off for a day can still finish" {
  var game = Game.at_the_gun()
  _ = game.tap_at_interval(40, 270ms)
  expect game.press("", after: 24h).contains("86410.80")
  _ = game.finish_at_interval(1s)
  expect game.press("", after: 1500ms).contains("You finish 4th")
}

test "only a faster lap becomes the personal best" {
  var game = Game.new()
  expect game.race_at_interval(270ms).contains("A new personal best!\n")
  expect game.race_at_interval(270ms).contains("Against your best: +0.00")

  slower = game.race_at_interval(400ms)
  expect slower.contains("Against your best: +") and slower.lines()[4].contains("Your best")
  expect slower.lines()[17].ends_with("51.65") and game.state.best.lap?.time == 5165

  faster = game.race_at_interval(262ms)
  expect faster.contains("A new personal best! -") and faster.lines()[4].contains("Old best")
  expect faster.lines()[17].ends_with("51.65")
    and game.state.best.lap is some(best)
    and best.time < 5165
}

test "each hurdle is compared with the best, and giving up leaves the best alone" {
  var game = Game.new()
  _ = game.race_at_interval(270ms)
  game.start_race()
  screen = game.tap_at_interval(21, 262ms)
  expect screen.contains("Best 51.65") and screen.contains("at 5.53  -0.14")
  expect game.press("\x1b").contains("Personal best 51.65   20 15 15 14 16 15 15 15 16 18")
}

test "the results mark where the plan wasn't run, whatever was called, beside all five laps" {
  var game = Game.new()
  _ = game.race_at_interval(270ms)
  game.start_race(" s")
  game.hold_beat(40, 260ms)
  _ = game.press("a")
  while game.player().lap is none { game.hold_beat(1, 260ms) }

  screen = game.press("", after: 1500ms)
  expect screen.contains("in 50.11") and words_in(screen, 3) == "On plan at 2 of 10"
  expect plan_in_results(screen) == "20 13 13* 13* 13* 13* 14* 14* 15* 15*"
  expect words_in(screen, 4) == "1 Okafor 2 Lindqvist 3 YOU 4 Baptiste Old best"
  expect words_in(screen, 15).ends_with("5.22 18Ls")
}

test "the results are of the plan as it was edited" {
  var game = Game.new()
  _ = game.press("p{down}{down}{right}")
  screen = game.race_at_interval(260ms)
  expect plan_in_results(screen).starts_with("20 13 14 13*")
    and screen.contains("On plan at 3 of 10")
}
