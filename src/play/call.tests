// The call for the next hurdle, with its leg and its beat.
import ../helpers/headless { Game, right }
import ../helpers/machine
import ../helpers/screen_checks { words_in }

with machine

fn call_in_the_blocks(keys: Str) -> Text {
  var game = Game.new()
  game.call(" {keys}")
}

test "in the blocks, S changes the call as far as its limit, for this race only" {
  var game = Game.new()
  expect game.call(" ") == "Call 20 LEFT 3.9 taps/s (255 ms)"
  expect game.call("s") == "Call 19 RIGHT 3.4 taps/s (290 ms)"
  expect game.call("S") == "Call 18 LEFT Can't make 18 cleanly"
  expect game.call("s") == "Call 18 LEFT Can't make 18 cleanly"
  expect game.call("a".repeat(9)).starts_with("Call 26 LEFT")
  expect game.call("\x1b ") == "Call 20 LEFT 3.9 taps/s (255 ms)"
}

test call_in_the_blocks {
  "aaa"     => "Call 23 RIGHT 4.7 taps/s (212 ms)"
  "daaaaa"  => "Call 25 RIGHT 4.9 taps/s (203 ms)"
  "daaaaaa" => "Call 26 LEFT Can't make 26 cleanly"
  "aaaaaa"  => "Call 26 LEFT Can't make 26 cleanly"
  "kaaaaaa" => "Call 26 LEFT Can't make 26 cleanly"
}

test "holding 238 ms clears the first hurdle after 21 strides" {
  var game = Game.new()
  expect game.call("p{right} ") == "Call 21 RIGHT 4.2 taps/s (238 ms)"
  _ = game.press("", after: 2400ms)
  game.hold_beat(22, 238ms)
  expect game.screen().contains("Hurdle 1: clean, weaker leg after 21 strides, at 5.32")
}

test "adding a stride swaps the call's leg and those after it, and the beat follows" {
  var game = Game.at_the_gun()
  game.hold_beat(21, 260ms)
  expect game.screen().contains("Hurdle 1: clean") and game.player().legs.cadence == 272
  expect game.call() == "Call 13 LEFT 3.7 taps/s (270 ms)"
  expect game.call("a") == "Call 14 RIGHT 4.3 taps/s (235 ms)"
  expect words_in(game.screen(), 1) == "20L 14R 13R 13R 13R 13R 14L 14R 15R 15R"
  expect game.call("A".repeat(7)).starts_with("Call 20 RIGHT")
  expect game.call("s".repeat(9)).starts_with("Call 12 RIGHT")
}

test "a change of effort changes the beat, and not the call" {
  var game = Game.at_the_gun()
  game.hold_beat(21, 260ms)
  expect game.call("k") == "Call 13 LEFT 4.1 taps/s (245 ms)"
}

test "after a hit, the call stays until it's changed to one that can be made" {
  var game = Game.at_the_gun()
  game.hold_beat(21, 270ms)
  expect game.screen().contains("Hurdle 1: HIT")
  expect game.call() == "Call 13 LEFT Can't make 13 cleanly"
  expect game.call("a") == "Call 14 RIGHT 3.3 taps/s (300 ms)"
  expect game.call("a") == "Call 15 LEFT 4.0 taps/s (250 ms)"

  game.hold_beat(16, 250ms)
  expect game.screen().contains("Hurdle 2: clean after 15 strides, at 9.75")
  expect game.call().starts_with("Call 13 LEFT")
}

test "the coming legs follow from the last real lead" {
  var game = Game.at_the_gun()
  game.hold_beat(20, 280ms)
  expect game.call().starts_with("Call 13 RIGHT")
  expect words_in(game.screen(), 1) == "19R 13R 13R 13R 13R 13R 14L 14R 15R 15R"
}

test "calls never move the feet, and there are none after the last hurdle" {
  var game = Game.at_the_gun()
  keys = each([""], ["a", "", "s", "ss", "", "aaa", "s"])
  var taps = 0
  while game.player().lap is none {
    has_call = not game.call(keys[taps % keys.size]).is_empty()
    expect has_call == (game.player().splits.size < 10)
    game.hold_beat(1, 260ms)
    taps += 1
  }

  expect game.player().lap?.time == 5011
  expect game.player().splits.map(split => split.strides)
    == [20, 13, 14, 15, 16, 14, 16, 17, 16, 17]
}
