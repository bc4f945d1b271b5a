// The "Good for" readout, which promises a count for the next hurdle.
import ../helpers/headless { Game }
import ../helpers/machine

with machine

fn promise_at_260_ms(taps: Int) -> Text {
  var game = Game.at_the_gun()
  game.hold_beat(taps, 260ms)
  expect game.screen().contains("Hurdle 2: stretched") == (taps >= 35)
  game.promise()
}

test "in the blocks, the promised count is to the first hurdle, and follows the effort" {
  var game = Game.new()
  expect game.promise(" ") == "Good for 19 strides"
  expect game.promise("d") == "Good for 20 strides"
  expect game.promise("kk") == "Good for 18 strides"
}

test "after a hit, the promised count can be made, and easing off changes it at once" {
  var game = Game.at_the_gun()
  game.hold_beat(21, 270ms)
  expect game.screen().contains("Hurdle 1: HIT after 20 strides")
  expect game.promise() == "Good for 14 strides"
  expect game.promise("d") == "Good for 15 strides"
  expect game.promise("k") == "Good for 14 strides"

  game.hold_beat(15, 300ms)
  expect game.screen().contains("Hurdle 2: clean, weaker leg after 14 strides")
}

test "the promised count allows for a hit with the weaker leg" {
  var game = Game.at_the_gun()
  game.hold_beat(34, 280ms)
  expect game.screen().contains("Hurdle 2: HIT, weaker leg")
  expect game.promise() == "Good for 15 strides"
}

test "a count that reaches the hurdle, but never cleanly, isn't promised" {
  var game = Game.at_the_gun()
  game.hold_beat(21, 260ms)
  expect game.screen().contains("Hurdle 1: clean")
  expect game.promise() == "Good for 13 strides"
  expect game.promise("k") == "Good for 12 strides"
}

test "a count is promised even if no multiple of 5 ms makes it" {
  var game = Game.new()
  game.start_race("pd ")
  game.hold_beat(24, 240ms)
  expect game.promise() == "Good for 13 strides"
  expect game.call().starts_with("Call 13") and game.beat() == 393
}

test promise_at_260_ms {
  32 => "Good for 13 strides"
  33 => "No clean takeoff at this effort"
  34 => "No clean takeoff at this effort"
  35 => "Good for 13 strides"
  37 => "Good for 13 strides"
  38 => "Good for 14 strides"
}

test "from the last hurdle on, the Legs line has its bar and no promise" {
  var game = Game.at_the_gun()
  while game.player().splits.size < 10 { game.hold_beat(1, 280ms) }
  loop {
    line = copy game.screen().lines()[22]
    expect line.count("■") + line.count("·") == 30 and game.promise() == ""
    if game.player().lap is not none { break }
    game.hold_beat(1, 280ms)
  }
}
