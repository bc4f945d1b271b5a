import ./app { set_warnings }
import ./helpers/headless { Game, down, left, right, up }
import ./helpers/machine
import ./helpers/screen_checks { in_seconds, words_in }
import ./legs { Effort }
import ./plan { Plan }

with machine

test "Space calls the runners to their marks, and taps before the gun do nothing" {
  var game = Game.new()
  expect game.screen().contains("to race")
  expect game.press(" ").contains("On your marks")
  expect game.press("fj", after: 2399ms).contains("Set...") and game.strides() == 0
  expect game.press("", after: 1ms).contains("GO!")
}

test "letters, capitals and arrows all run" {
  var game = Game.at_the_gun()
  for key in ["f", "j", "F", "J", "\x1b[D", "\x1b[C"] { _ = game.press(key, after: 280ms) }
  expect game.strides() == 6
}

test "holding a key takes one stride, and asks for the other foot" {
  var game = Game.at_the_gun()
  for _ in 0..20 { _ = game.press("f", after: 30ms) }
  expect game.strides() == 1 and game.screen().contains("Other foot!   J")
}

test "effort changes the stride at once" {
  var game = Game.at_the_gun()
  expect game.screen().contains("1.39 m")
  expect game.press("kk").contains("1.46 m") and game.screen().contains("HARD")
  expect game.press("ddd").contains("1.32 m") and game.screen().contains("EASY")
}

test "the up and down arrows change the effort too" {
  var game = Game.at_the_gun()
  expect game.press("\x1b[A").contains("HARD")
  expect game.press("\x1b[B").contains("STEADY")
}

test "the key that's asked for is the next foot's" {
  var game = Game.at_the_gun()
  expect game.screen().contains("GO!     F")
  expect game.press("j").contains("Other foot!   F")
}

test "a runner who's left in the blocks is shown to be last" {
  var game = Game.at_the_gun()
  expect game.screen().lines()[0].contains("1st")
  expect game.press("", after: 1s).lines()[0].contains("4th")
}

test "the forecast names the count and the leg that the hurdle is then taken with" {
  var game = Game.at_the_gun()
  expect game.tap_at_interval(18, 262ms).contains("20 strides   LEFT leads   tap faster")
  expect game.press("ss").contains("20 strides   LEFT leads   on the mark")
  expect game.tap_at_interval(3, 262ms).contains("Hurdle 1: clean after 20 strides, at 5.53")
}

test "when the call can't be made, the advice says which way to steer" {
  var close = Game.at_the_gun(), far = Game.at_the_gun()
  _ = (close.press("ss"), far.press("ss"))
  expect close.tap_at_interval(18, 270ms).contains("too close: tap faster")
  expect far.tap_at_interval(18, 280ms).contains("too far: tap slower")
}

test "Esc gives up the race" {
  var game = Game.at_the_gun()
  expect game.press("\x1b").contains("to race")
}

test "a small terminal is asked to grow" {
  var game = Game.new(each((79, 24), (80, 23), (20, 2)))
  expect game.screen().contains("Enlarge to 80 x 24")
}

// Returns the column and letter of each mark on the track.
fn marks_on(screen: Str) -> List<(Int, Char)> {
  var marks = List<(Int, Char)>()
  for column, char in screen.lines()[16].char_list() {
    if char is 'L' | 'R' { marks.push((column, char)) }
  }

  marks
}

fn key_for_first_mark(screen: Str) -> Str {
  (_, letter) = marks_on(screen).first() else panic("there's no mark to step on")
  if letter == 'L' { "f" } else { "j" }
}

test "the marks on the track alternate, a present stride apart, up to the counted takeoff" {
  var game = Game.at_the_gun()
  _ = game.tap_at_interval(21, 262ms)
  _ = game.press("j", after: 262ms)
  screen = game.press(each("d", "", "k"))
  :racing(heat) = game.state.screen else panic("the race is on")
  stride = heat.race.player.legs.stride()
  forecast = heat.race.player.forecast() else panic("there are hurdles left")

  // One stride has been taken since the hurdle. The runner is at column 11, and a column is 50 cm.
  for i, (column, letter) in marks_on(screen)[..forecast.strides - 1] {
    expect letter == if i % 2 == 0 { 'L' } else { 'R' }
    expect ((column - 11) * 500 - (i + 1) * stride).abs() < 500
  }

  expect screen.lines()[17].trim().ends_with(" {forecast.strides}")
  expect screen.lines()[1].starts_with(" 20L")
}

test "a rival who's out of sight is shown at the edge" {
  var game = Game.at_the_gun()
  expect game.press("", after: 10s).lines()[4].ends_with(" m >")
}

test "the results follow the finish, with each split and stride count beside the rivals'" {
  var game = Game.at_the_gun()
  finished = game.finish_at_interval(270ms)
  expect game.press(" fj").contains("Finished in 51.65")

  screen = game.press("", after: 1500ms)
  expect screen.contains("You finish 3rd in 51.65")
  rows = screen.lines().map(line => line.words().list().join(" "))
  expect rows[4] == "1 Okafor 2 Lindqvist 3 YOU 4 Baptiste"
  expect rows[6].words().list()[6..8] == ["5.67", "20LX"]
  expect rows[15].words().list()[6..8] == ["5.22", "18Ls"]
  expect rows[16].words().list()[5..7] == ["5.93", "{finished.run_in}"]
  expect rows[17].words().get(3) == "51.65"

  // The player's fingers may still be running.
  expect game.press("fjfjdk") == screen
  expect game.press(" ").contains("On your marks") and game.strides() == 0
}

test "only a faster lap becomes the personal best" {
  var game = Game.new()
  expect game.race_at_interval(270ms).contains("A new personal best!\n")
  expect game.race_at_interval(270ms).contains("Against your best: +0.00")

  slower = game.race_at_interval(400ms)
  expect slower.contains("Against your best: +") and slower.lines()[4].contains("Your best")
  expect slower.lines()[17].ends_with("51.65") and game.state.best.lap?.time == 5165

  faster = game.race_at_interval(262ms)
  expect faster.contains("A new personal best! -") and faster.lines()[4].contains("Old best")
  expect faster.lines()[17].ends_with("51.65")
    and game.state.best.lap is some(best)
    and best.time < 5165
}

test "each hurdle is compared with the best, and giving up leaves the best alone" {
  var game = Game.new()
  _ = game.race_at_interval(270ms)
  game.start_race()
  screen = game.tap_at_interval(21, 262ms)
  expect screen.contains("Best 51.65") and screen.contains("at 5.53  -0.14")
  expect game.press("\x1b").contains("Personal best 51.65   20 15 15 14 16 15 15 15 16 18")
}

test "a player who does just what the screen says gets the counts and legs that it forecast" {
  set_time_limit(120s)
  var game = Game.at_the_gun(), screen = game.screen(), interval = 270ms, forecasts = List<Text>()
  while not screen.contains("Finished in") {
    outlook = copy screen.lines()[19]
    if outlook.contains("tap faster") or outlook.contains("quicken") {
      interval = max(interval - 10ms, 250ms)
    } else if outlook.contains("tap slower") {
      interval = min(interval + 10ms, 310ms)
    }

    screen = game.press(key_for_first_mark(screen), after: interval)
    expect not screen.contains("Other foot!")

    // As in "Next 2/10  13 strides   LEFT leads".
    if screen.contains("Hurdle {forecasts.size + 1}:") {
      words = outlook.words().list()
      forecasts.push("{words[2]}{words[4][..1]}")
    }
  }

  expect screen.lines()[1].words().list().join(" ") == forecasts.join(" ")
  expect game.state.best.lap?.time is some(time)
    and screen.contains("Finished in {in_seconds(time)}")
}

type Move = run(steps: Steps, interval: u8) | key(Pressed) | wait(u16) | resize(u8, u8)
type Steps = Int where 0 <= it <= 60

table Pressed | bytes: Str {
  left        | "f"
  right       | "j"
  push        | "k"
  ease        | "d"
  add         | "a"
  subtract    | "s"
  open_plan   | "p"
  next_hurdle | "\x1b[B"
  fewer       | "\x1b[D"
  start       | " "
  give_up     | "\x1b"
}

test "no mix of taps, waits and window sizes breaks the screen" (moves: List<Move>) {
  set_time_limit(120s)
  var game = Game.at_the_gun()
  for move in moves.first_items(12) {
    match move {
      :run(steps, interval) => _ = game.tap_at_interval(steps, 2ms * Int(interval))
      :key(key) => _ = game.press(key.bytes)
      :wait(ms) => _ = game.press("", after: 1ms * Int(ms))
      :resize(columns, rows) => game.session.resize((columns, rows))
    }
  }

  game.session.resize((80, 24))
  expect game.screen().contains("Q to quit") or game.screen().contains("Q quit")
}

test "a runner who wanders off for a day can still finish" {
  var game = Game.at_the_gun()
  _ = game.tap_at_interval(40, 270ms)
  expect game.press("", after: 24h).contains("86410.80")
  _ = game.finish_at_interval(1s)
  expect game.press("", after: 1500ms).contains("You finish 4th")
}

test "a player who stops on the line is told that there's a stride to go" {
  var game = Game.at_the_gun(), screen = game.screen()
  while not screen.contains("No more hurdles") or marks_on(screen).size > 1 {
    screen = game.press(key_for_first_mark(screen), after: 270ms)
  }

  expect game.press("", after: 5s).contains("1 stride to go")
}

test "a beginner who taps too slowly to clear a hurdle is told so" {
  var game = Game.at_the_gun()
  expect game.tap_at_interval(20, 600ms).lines()[19].ends_with("too slow to clear it")
}

test "the advice to add a stride is shown whole when the weaker leg leads" {
  var game = Game.at_the_gun(), line = ""
  while not (line.contains("RIGHT leads") and line.contains("quicken")) {
    expect game.state.best.lap is none
    line = game.tap_at_interval(2, 320ms).lines()[19]
  }

  expect line.ends_with("add a stride")
}

test "a warning is shown with its reason" {
  var game = Game.new()
  set_warnings(
    edit game.state,
    `Your best isn't saved: "/home/ann/.local/state/thirteen-strides/best.json": the disk is full`,
  )
  expect game.screen().contains("is full")
}

test "a warning of any length is shown whole, and leaves the keys in view" {
  var game = Game.new()
  if each(false, true) { _ = game.race_at_interval(270ms) }
  for depth in 0..30 {
    set_warnings(
      edit game.state,
      `Can't read your best: "` + "/folder".repeat(depth) + `": access is denied`,
    )
    screen = game.screen()
    expect screen.words().list().join("").ends_with(game.state.best.warning.replace(" ", ""))
    expect screen.contains("Q to quit")
  }
}

test "both warnings fit below each screen, without covering any of it" {
  var game = Game.new()
  _ = game.race_at_interval(270ms)
  before = game.press(each("", "p", "\x1b"))
  folder = "/home/ann/.local/state/thirteen-strides"
  set_warnings(
    edit game.state,
    "Your best isn't saved: \"{folder}/best.json\": the disk is full",
    "Your plan isn't saved: \"{folder}/plan.json\": the disk is full",
  )
  expect game.screen().words().list().join(" ")
    == [before.words().list().join(" "), game.state.best.warning, game.state.plan.warning].join(" ")
}

// Returns the plan screen's counts and legs, as in "20L 13L 14R".
fn plan_on(screen: Str) -> Text {
  rows = screen.lines()[4..14].map(line => line.replace("<", "").replace(">", ""))
  rows
    .map(row => {
      words = row.words().list()
      "{words[1]}{words[2][..1].upper_ascii()}"
    })
    .join(" ")
}

test "P opens the plan from the title and the results, which both say so, but not from a race" {
  var game = Game.new()
  screen = if each(false, true) { game.race_at_interval(270ms) } else { game.screen() }
  expect screen.contains("P to plan") and game.press(each("p", "P")).contains("Your plan")
  expect game.press("\x1b").contains("B  E  T  W  E  E  N")
  expect game.press("p" + each(" ", "\r")).contains("On your marks")
  expect game.press("p").contains("On your marks")
}

test "the starting plan leads with the left at every hurdle but the seventh" {
  var game = Game.new()
  screen = game.press("p")
  expect plan_on(screen) == "20L 13L 13L 13L 13L 13L 14R 14L 15L 15L"
  expect words_in(screen, 16) == "The weaker leg leads at 1 hurdle" and screen.contains("STEADY")
}

test "an even count to hurdle 2 puts eight hurdles on the weaker leg" {
  var game = Game.new()
  screen = game.press("p{down}{right}")
  expect plan_on(screen) == "20L 14R 13R 13R 13R 13R 14L 14R 15R 15R"
  expect words_in(screen, 16) == "The weaker leg leads at 8 hurdles"
  expect words_in(screen, 5).starts_with("2 < 14 >") and screen.count("<") == 1
}

test "the chosen hurdle, the counts and the effort all stop at their limits" {
  var game = Game.new()
  expect words_in(game.press("p{up}" + left.repeat(3)), 4).starts_with("1 < 18 >")
  expect words_in(game.press(right.repeat(9)), 4).starts_with("1 < 26 >")
  expect words_in(game.press(down.repeat(10) + left.repeat(4)), 13).starts_with("10 < 12 >")
  expect words_in(game.press(up + right.repeat(6)), 12).starts_with("9 < 20 >")
  expect game.state.plan.current
    == Plan { counts: [26, 13, 13, 13, 13, 13, 14, 14, 20, 12], effort: :steady }
  expect game.press("kK").contains("HARD") and game.press("d").contains("STEADY")

  screen = game.press("Dd")
  expect screen.contains("EASY") and game.press("fjasp") == screen
}

test "a race starts at the plan's effort, and a change of effort there leaves the plan alone" {
  var game = Game.new()
  expect game.press("pk ").contains("HARD") and game.press("dd").contains("EASY")
  expect game.press("\x1b ").contains("HARD")
}

// Returns the plan screen's splits, and then its finish or where it breaks down.
fn rehearsal_on(screen: Str) -> Text {
  rows = screen.lines()[4..15].filter(line => line.size > 54)
  rows.map(row => row[54..].trim()).join(" ")
}

test "the rehearsal follows each edit, and is never a personal best" {
  var game = Game.new()
  expect rehearsal_on(game.press("p"))
    == "5.47 9.29 13.17 17.16 21.24 25.44 29.38 33.79 37.82 42.26 47.20"
  expect words_in(game.screen(), 14) == "Finish 47.20"
  expect words_in(game.press("k"), 14) == "Finish 47.63"
  expect rehearsal_on(game.press("dd")).ends_with("Breaks down at hurdle 6")
  expect game.state.best.lap is none and not game.press("\x1b").contains("Personal best")
}

test "a rehearsal that breaks down has the splits before that, and the plan can still be raced" {
  var game = Game.new()
  screen = game.press("p{down.repeat(6)}{left}{down}{left}{down}{left}{left}{down}{left}{left}")
  expect game.state.plan.current.counts == [20, 13, 13, 13, 13, 13, 13, 13, 13, 13]
  expect rehearsal_on(screen) == "5.47 9.29 13.17 17.16 21.24 25.44 29.67 Breaks down at hurdle 8"
  expect words_in(game.press(" "), 1) == "20L 13L 13L 13L 13L 13L 13L 13L 13L 13L"
}

test "with 14 to hurdle 2, the rehearsal breaks down at hurdle 6" {
  var game = Game.new()
  expect rehearsal_on(game.press("p{down}{right}")).ends_with("Breaks down at hurdle 6")
}

test "18 to the first hurdle takes a hard effort" {
  var game = Game.new()
  expect rehearsal_on(game.press("p{left}{left}")) == "Breaks down at hurdle 1"
  expect words_in(game.press(left + "k"), 14) == "Finish 47.20"
}

test "21 to the first hurdle is rehearsed, though no multiple of 5 ms makes it" {
  var game = Game.new()
  expect rehearsal_on(game.press("p{right}"))
    == "5.32 9.41 13.47 17.65 21.88 Breaks down at hurdle 6"
  expect words_in(game.press("{down}{right}"), 14) == "Finish 47.65"
}

// Edits the starting plan, and races it on the beats that the screen gives.
fn expect_race_as_rehearsed(edits: Str) {
  var game = Game.new()
  screen = game.press("p{edits}")
  game.start_race()
  while game.beat() is some(beat) { game.hold_beat(1, Duration.from_ms(beat)) }

  // Every hurdle was clean, with the count and leg that the plan showed.
  splits = copy game.player().splits
  expect splits.all(split => split.clearance is :clean)
  expect words_in(game.screen(), 1) == plan_on(screen)

  var times = splits.map(split => in_seconds(split.time))
  if splits.size < 10 {
    // A beat that's been given is never lost on the way to the hurdle.
    expect game.call().contains("Can't make") and game.player().strides == 0
    times.push("Breaks down at hurdle {splits.size + 1}")
  } else {
    while game.player().lap is none { game.hold_beat(1, 250ms) }
    times.push(in_seconds(game.player().lap?.time else panic("it has finished")))
  }

  expect rehearsal_on(screen) == times.join(" ")
}

test "tapping on each beat that's given runs exactly the rehearsal's times" {
  expect_race_as_rehearsed(
    each("", "k", "d", "{left}{left}k", "{down}{right}", "{right}{down}{right}")
  )
}

// Plans that are far from the starting one mostly break down at once.
type Nudge = Int where -1 <= it <= 2

test "any plan is raced as it was rehearsed" (nudges: [Nudge; 10], effort: Effort) {
  set_time_limit(120s)
  moves = nudges.map(nudge => (if nudge < 0 { left } else { right }).repeat(nudge.abs()))
  expect_race_as_rehearsed(moves.join(down) + "dd" + "k".repeat(Int(effort)))
}

// Returns the results' column of planned counts.
fn plan_in_results(screen: Str) -> Text {
  screen.lines()[6..16].map(line => line.words().list()[1]).join(" ")
}

test "the results mark where the plan wasn't run, whatever was called, beside all five laps" {
  var game = Game.new()
  _ = game.race_at_interval(270ms)
  game.start_race(" s")
  game.hold_beat(40, 260ms)
  _ = game.press("a")
  while game.player().lap is none { game.hold_beat(1, 260ms) }

  screen = game.press("", after: 1500ms)
  expect screen.contains("in 50.11") and words_in(screen, 3) == "On plan at 2 of 10"
  expect plan_in_results(screen) == "20 13 13* 13* 13* 13* 14* 14* 15* 15*"
  expect words_in(screen, 4) == "1 Okafor 2 Lindqvist 3 YOU 4 Baptiste Old best"
  expect words_in(screen, 15).ends_with("5.22 18Ls")
}

test "the results are of the plan as it was edited" {
  var game = Game.new()
  _ = game.press("p{down}{down}{right}")
  screen = game.race_at_interval(260ms)
  expect plan_in_results(screen).starts_with("20 13 14 13*")
    and screen.contains("On plan at 3 of 10")
}
