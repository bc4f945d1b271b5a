// The pacer and the advice, which follow the beat.
import ../helpers/headless { Game }
import ../helpers/machine

with machine

test "the pacer fills from the gun, and is full from the moment that the tap is due" {
  var game = Game.new()
  _ = game.press(" ")
  expect game.pacer() == 0 and game.pacer(after: 2400ms) == 0
  expect game.pacer(after: 128ms) == 10 and game.pacer(after: 126ms) == 19
  expect game.session.next_timeout() == 1ms
  expect game.pacer(after: 1ms) == 20 and game.pacer(after: 1h) == 20
}

test "the pacer fills from the footfall, which over a hurdle comes after the tap" {
  var game = Game.at_the_gun()
  game.hold_beat(20, 260ms)
  tap_time = game.player().footfall_time + 260
  _ = game.press("f", after: 260ms)
  in_the_air = Duration.from_ms(game.player().footfall_time - tap_time)
  expect in_the_air > 20ms and game.pacer() == 0 and game.pacer(after: in_the_air) == 0
  expect game.pacer(after: 269ms) == 19 and game.pacer(after: 1ms) == 20
}

test "the advice steers toward the call's beat" {
  var game = Game.at_the_gun()
  expect game.advice() == "gathering speed..."
  game.hold_beat(21, 260ms)
  expect game.advice() == "hold it" and game.advice("a") == "tap faster"
  expect game.advice("sd") == "tap slower"
}

test "after a stop, the advice follows the beat for as long as there is one" {
  var game = Game.at_the_gun()
  game.hold_beat(3, 700ms)
  expect game.player().legs.cadence > 450 and game.beat() == 290 and game.advice() == "tap faster"
  expect game.advice("aa") == "tap faster" and game.pacer() is not none

  game.hold_beat(1, 700ms)
  expect game.call("ss") == "Call 20 LEFT Can't make 20 cleanly"
  expect game.advice() == "too slow to clear it"
}

test "with no beat, there's no pacer, and the advice goes by the forecast" {
  var game = Game.at_the_gun()
  game.hold_beat(21, 270ms)
  expect game.pacer() is none and game.advice() == "gathering speed..."
}
