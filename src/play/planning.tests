// The plan's screen, and the rehearsal beside it.
import ../helpers/headless { Game, down, left, right, up }
import ../helpers/machine
import ../helpers/screen_checks { in_seconds, words_in }
import ../legs { Effort }
import ../plan { Plan }

with machine

// Plans that are far from the starting one mostly break down at once.
type Nudge = Int where -1 <= it <= 2

// Returns the plan screen's counts and legs, as in "20L 13L 14R".
fn plan_on(screen: Str) -> Text {
  rows = screen.lines()[4..14].map(line => line.replace("<", "").replace(">", ""))
  rows
    .map(row => {
      words = row.words().list()
      "{words[1]}{words[2][..1].upper_ascii()}"
    })
    .join(" ")
}

// Returns the plan screen's splits, and then its finish or where it breaks down.
fn rehearsal_on(screen: Str) -> Text {
  rows = screen.lines()[4..15].filter(line => line.size > 54)
  rows.map(row => row[54..].trim()).join(" ")
}

// Edits the starting plan, and races it on the beats that the screen gives.
fn expect_race_as_rehearsed(edits: Str) {
  var game = Game.new()
  screen = game.press("p{edits}")
  game.start_race()
  while game.beat() is some(beat) { game.hold_beat(1, Duration.from_ms(beat)) }

  // Every hurdle was clean, with the count and leg that the plan showed.
  splits = copy game.player().splits
  expect splits.all(split => split.clearance is :clean)
  expect words_in(game.screen(), 1) == plan_on(screen)

  var times = splits.map(split => in_seconds(split.time))
  if splits.size < 10 {
    // A beat that's been given is never lost on the way to the hurdle.
    expect game.call().contains("Can't make") and game.player().strides == 0
    times.push("Breaks down at hurdle {splits.size + 1}")
  } else {
    while game.player().lap is none { game.hold_beat(1, 250ms) }
    times.push(in_seconds(game.player().lap?.time else panic("it has finished")))
  }

  expect rehearsal_on(screen) == times.join(" ")
}

test "P opens the plan from the title and the results, which both say so, but not from a race" {
  var game = Game.new()
  screen = if each(false, true) { game.race_at_interval(270ms) } else { game.screen() }
  expect screen.contains("P to plan") and game.press(each("p", "P")).contains("Your plan")
  expect game.press("\x1b").contains("B  E  T  W  E  E  N")
  expect game.press("p" + each(" ", "\r")).contains("On your marks")
  expect game.press("p").contains("On your marks")
}

test "the starting plan leads with the left at every hurdle but the seventh" {
  var game = Game.new()
  screen = game.press("p")
  expect plan_on(screen) == "20L 13L 13L 13L 13L 13L 14R 14L 15L 15L"
  expect words_in(screen, 16) == "The weaker leg leads at 1 hurdle" and screen.contains("STEADY")
}

test "an even count to hurdle 2 puts eight hurdles on the weaker leg" {
  var game = Game.new()
  screen = game.press("p{down}{right}")
  expect plan_on(screen) == "20L 14R 13R 13R 13R 13R 14L 14R 15R 15R"
  expect words_in(screen, 16) == "The weaker leg leads at 8 hurdles"
  expect words_in(screen, 5).starts_with("2 < 14 >") and screen.count("<") == 1
}

test "the chosen hurdle, the counts and the effort all stop at their limits" {
  var game = Game.new()
  expect words_in(game.press("p{up}" + left.repeat(3)), 4).starts_with("1 < 18 >")
  expect words_in(game.press(right.repeat(9)), 4).starts_with("1 < 26 >")
  expect words_in(game.press(down.repeat(10) + left.repeat(4)), 13).starts_with("10 < 12 >")
  expect words_in(game.press(up + right.repeat(6)), 12).starts_with("9 < 20 >")
  expect game.state.plan.current
    == Plan { counts: [26, 13, 13, 13, 13, 13, 14, 14, 20, 12], effort: :steady }
  expect game.press("kK").contains("HARD") and game.press("d").contains("STEADY")

  screen = game.press("Dd")
  expect screen.contains("EASY") and game.press("fjasp") == screen
}

test "a race starts at the plan's effort, and a change of effort there leaves the plan alone" {
  var game = Game.new()
  expect game.press("pk ").contains("HARD") and game.press("dd").contains("EASY")
  expect game.press("\x1b ").contains("HARD")
}

test "the rehearsal follows each edit, and is never a personal best" {
  var game = Game.new()
  expect rehearsal_on(game.press("p"))
    == "5.47 9.29 13.17 17.16 21.24 25.44 29.38 33.79 37.82 42.26 47.20"
  expect words_in(game.screen(), 14) == "Finish 47.20"
  expect words_in(game.press("k"), 14) == "Finish 47.63"
  expect rehearsal_on(game.press("dd")).ends_with("Breaks down at hurdle 6")
  expect game.state.best.lap is none and not game.press("\x1b").contains("Personal best")
}

test "a rehearsal that breaks down has the splits before that, and the plan can still be raced" {
  var game = Game.new()
  screen = game.press("p{down.repeat(6)}{left}{down}{left}{down}{left}{left}{down}{left}{left}")
  expect game.state.plan.current.counts == [20, 13, 13, 13, 13, 13, 13, 13, 13, 13]
  expect rehearsal_on(screen) == "5.47 9.29 13.17 17.16 21.24 25.44 29.67 Breaks down at hurdle 8"
  expect words_in(game.press(" "), 1) == "20L 13L 13L 13L 13L 13L 13L 13L 13L 13L"
}

test "with 14 to hurdle 2, the rehearsal breaks down at hurdle 6" {
  var game = Game.new()
  expect rehearsal_on(game.press("p{down}{right}")).ends_with("Breaks down at hurdle 6")
}

test "18 to the first hurdle takes a hard effort" {
  var game = Game.new()
  expect rehearsal_on(game.press("p{left}{left}")) == "Breaks down at hurdle 1"
  expect words_in(game.press(left + "k"), 14) == "Finish 47.20"
}

test "21 to the first hurdle is rehearsed, though no multiple of 5 ms makes it" {
  var game = Game.new()
  expect rehearsal_on(game.press("p{right}"))
    == "5.32 9.41 13.47 17.65 21.88 Breaks down at hurdle 6"
  expect words_in(game.press("{down}{right}"), 14) == "Finish 47.65"
}

test "tapping on each beat that's given runs exactly the rehearsal's times" {
  expect_race_as_rehearsed(
    each("", "k", "d", "{left}{left}k", "{down}{right}", "{right}{down}{right}")
  )
}

test "any plan is raced as it was rehearsed" (nudges: [Nudge; 10], effort: Effort) {
  set_time_limit(120s)
  moves = nudges.map(nudge => (if nudge < 0 { left } else { right }).repeat(nudge.abs()))
  expect_race_as_rehearsed(moves.join(down) + "dd" + "k".repeat(Int(effort)))
}
