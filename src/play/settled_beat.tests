// In the last three strides to a hurdle, the beat stays as long as it would make the call.
import ../helpers/headless { Game }
import ../helpers/machine
import ../steady_beat { beat_for }

with machine

// Makes a tap after each gap, and returns the beat that's shown after each.
fn Game.beats_after(edit self, gaps: [Int]) -> List<Int?> {
  var beats = List<Int?>()
  for gap in gaps {
    @hold_beat(1, Duration.from_ms(gap))
    beats.push(@beat())
  }

  beats
}

// Three strides from hurdle 1, with a beat of 265.
fn Game.committed() -> Game {
  var game = Game.at_the_gun()
  game.hold_beat(8, 255ms)
  game.hold_beat(9, 260ms)
  expect game.beat() == 265
  game
}

test "the beat with three strides to go stays until the landing, and so do the pacer and advice" {
  var game = Game.at_the_gun()
  game.hold_beat(14, 260ms)
  expect game.beats_after([260, 260, 260]) == [245, 235, 220]
  for key in ["j", "f", "j"] {
    expect game.pacer(after: 219ms) == 19 and game.session.next_timeout() == 1ms
    expect game.pacer(after: 1ms) == 20
    _ = game.press(key, after: 40ms)
    expect game.beat() == 220 and game.advice() == "tap faster"
  }

  expect game.pacer(after: 219ms) == 19 and game.pacer(after: 1ms) == 20
  expect game.press("f", after: 40ms).contains("Hurdle 1: clean after 20 strides, at 5.50")
  expect game.beat() == 270
}

test "uneven taps leave a settled beat alone, and the advice steers toward it" {
  var game = Game.committed()
  for (gap, advice) in [(275ms, "hold it"), (240ms, "tap slower"), (275ms, "hold it")] {
    game.hold_beat(1, gap)
    expect game.beat() == 265 and game.advice() == advice
  }

  game.hold_beat(1, 260ms)
  expect game.screen().contains("Hurdle 1: clean after 20 strides, at 5.49")
}

test "the strides to go are counted from the call, and not from the plan" {
  var game = Game.at_the_gun()
  game.hold_beat(21, 260ms)
  expect game.call("a").starts_with("Call 14")
  game.hold_beat(9, 235ms)
  expect game.beats_after([235; 5]) == [245, 255, 255, 255, 255]
  game.hold_beat(1, 235ms)
  expect game.screen().contains("Hurdle 2: clean, weaker leg after 14 strides, at 9.13")
}

test "with no beat in the last strides, the first that's found stays" {
  var game = Game.at_the_gun()
  game.hold_beat(18, 260ms)
  expect game.call("k") == "Call 20 LEFT Can't make 20 cleanly"
  expect game.beats_after([260, 450]) == [450, 450]
  game.hold_beat(1, 450ms)
  expect game.screen().contains("Hurdle 1: clean")
}

test "a beat that isn't a multiple of 5 ms stays too, even once one of those would make the call" {
  var game = Game.at_the_gun()
  _ = game.press("s")
  game.hold_beat(11, 273ms)
  game.hold_beat(5, 360ms)
  expect game.beat() == 263 and game.beats_after([263; 3]) == [263, 263, 263]
  expect beat_for(game.player(), 19) == 285

  game.hold_beat(1, 263ms)
  expect game.screen().contains("Hurdle 1: clean, weaker leg after 19 strides")
}

test "a change of effort works a settled beat out afresh, and the new one stays" {
  var game = Game.committed()
  expect game.beats_after([270]) == [265]
  expect game.call("k").ends_with("(225 ms)")
  expect game.beats_after([260, 260, 260]) == [225, 225, 245]
  expect game.screen().contains("Hurdle 1: clean after 20 strides, at 5.47")
}

test "a change of call works a settled beat out afresh, and the new one stays" {
  var game = Game.at_the_gun()
  game.hold_beat(19, 260ms)
  expect game.call("a") == "Call 21 RIGHT Can't make 21 cleanly"
  expect game.call("s") == "Call 20 LEFT 3.3 taps/s (300 ms)"
  expect game.beats_after([260]) == [300]
}

test "K at hard leaves a settled beat alone" {
  var game = Game.new()
  game.start_race("pk ")
  game.hold_beat(16, 240ms)
  expect game.beats_after([240; 4]) == [245, 245, 245, 245]
  expect game.call("k").ends_with("(245 ms)")
}

// Rule 11 of NOTES.md.
test "a settled beat that would now miss the call gives way to one that makes it, or to none" {
  var game = Game.at_the_gun()
  game.hold_beat(17, 260ms)
  expect game.beats_after([350, 350]) == [220, 450]
  if each(false, true) {
    expect game.beats_after([450]) == [450]
    game.hold_beat(1, 450ms)
    expect game.screen().contains("Hurdle 1: clean after 20 strides")
  } else {
    game.hold_beat(1, 350ms)
    expect game.call() == "Call 20 LEFT Can't make 20 cleanly" and game.pacer() is none
  }
}
