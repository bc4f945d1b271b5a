// The example in README.md.
import ../helpers/headless { Game }
import ../helpers/machine

with machine

test "a first race goes as README.md says" {
  var game = Game.new()
  expect game.press(" ").lines()[1..4] == [
    " 20L     13L     13L     13L     13L     13L     14R     14L     15L     15L",
    " CALL    plan    plan    plan    plan    plan    plan    plan    plan    plan",
    " Call 20  LEFT    3.9 taps/s (255 ms)  [····················]   A more  S fewer",
  ]

  expect game.press("", after: 2400ms).contains("GO!")
  for _ in 0..21 {
    game.hold_beat(1, 1ms * (game.beat() else panic("there's a beat")))
  }

  expect game.screen().contains("Hurdle 1: clean after 20 strides")
  expect game.call().starts_with("Call 13")

  while game.player().lap is none { game.hold_beat(1, 1ms * (game.beat() else 250)) }
  expect game.press("", after: 1500ms).contains("in 47.20")
}
