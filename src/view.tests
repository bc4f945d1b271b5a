import ./app { set_warnings }
import ./helpers/headless { Game, down, left, right, up }
import ./helpers/machine
import ./helpers/screen_checks { in_seconds, words_in }
import ./legs { Effort }
import ./plan { Plan }
import ./steady_beat { beat_for }

with machine

fn Game.strides(self) -> Int? {
  if @state.screen is :racing(heat) { heat.race.player.strides } else { none }
}

test "Space calls the runners to their marks, and taps before the gun do nothing" {
  var game = Game.new()
  expect game.screen().contains("to race")
  expect game.press(" ").contains("On your marks")
  expect game.press("fj", after: 2399ms).contains("Set...") and game.strides() == 0
  expect game.press("", after: 1ms).contains("GO!")
}

test "letters, capitals and arrows all run" {
  var game = Game.at_the_gun()
  for key in ["f", "j", "F", "J", "\x1b[D", "\x1b[C"] { _ = game.press(key, after: 280ms) }
  expect game.strides() == 6
}

test "holding a key takes one stride, and asks for the other foot" {
  var game = Game.at_the_gun()
  for _ in 0..20 { _ = game.press("f", after: 30ms) }
  expect game.strides() == 1 and game.screen().contains("Other foot!   J")
}

test "effort changes the stride at once" {
  var game = Game.at_the_gun()
  expect game.screen().contains("1.39 m")
  expect game.press("kk").contains("1.46 m") and game.screen().contains("HARD")
  expect game.press("ddd").contains("1.32 m") and game.screen().contains("EASY")
}

test "the up and down arrows change the effort too" {
  var game = Game.at_the_gun()
  expect game.press("\x1b[A").contains("HARD")
  expect game.press("\x1b[B").contains("STEADY")
}

test "the key that's asked for is the next foot's" {
  var game = Game.at_the_gun()
  expect game.screen().contains("GO!     F")
  expect game.press("j").contains("Other foot!   F")
}

test "a runner who's left in the blocks is shown to be last" {
  var game = Game.at_the_gun()
  expect game.screen().lines()[0].contains("1st")
  expect game.press("", after: 1s).lines()[0].contains("4th")
}

test "the forecast names the count and the leg that the hurdle is then taken with" {
  var game = Game.at_the_gun()
  expect game.tap_at_interval(18, 262ms).contains("20 strides   LEFT leads   tap faster")
  expect game.press("ss").contains("20 strides   LEFT leads   on the mark")
  expect game.tap_at_interval(3, 262ms).contains("Hurdle 1: clean after 20 strides, at 5.53")
}

test "when the call can't be made, the advice says which way to steer" {
  var close = Game.at_the_gun(), far = Game.at_the_gun()
  _ = (close.press("ss"), far.press("ss"))
  expect close.tap_at_interval(18, 270ms).contains("too close: tap faster")
  expect far.tap_at_interval(18, 280ms).contains("too far: tap slower")
}

test "Esc gives up the race" {
  var game = Game.at_the_gun()
  expect game.press("\x1b").contains("to race")
}

test "a small terminal is asked to grow" {
  var game = Game.new(each((79, 24), (80, 23), (20, 2)))
  expect game.screen().contains("Enlarge to 80 x 24")
}

// Returns the column and letter of each mark on the track.
fn marks_on(screen: Str) -> List<(Int, Char)> {
  var marks = List<(Int, Char)>()
  for column, char in screen.lines()[16].char_list() {
    if char is 'L' | 'R' { marks.push((column, char)) }
  }

  marks
}

fn key_for_first_mark(screen: Str) -> Str {
  (_, letter) = marks_on(screen).first() else panic("there's no mark to step on")
  if letter == 'L' { "f" } else { "j" }
}

test "the marks on the track alternate, a present stride apart, up to the counted takeoff" {
  var game = Game.at_the_gun()
  _ = game.tap_at_interval(21, 262ms)
  _ = game.press("j", after: 262ms)
  screen = game.press(each("d", "", "k"))
  :racing(heat) = game.state.screen else panic("the race is on")
  stride = heat.race.player.legs.stride()
  forecast = heat.race.player.forecast() else panic("there are hurdles left")

  // One stride has been taken since the hurdle. The runner is at column 11, and a column is 50 cm.
  for i, (column, letter) in marks_on(screen)[..forecast.strides - 1] {
    expect letter == if i % 2 == 0 { 'L' } else { 'R' }
    expect ((column - 11) * 500 - (i + 1) * stride).abs() < 500
  }

  expect screen.lines()[17].trim().ends_with(" {forecast.strides}")
  expect screen.lines()[1].starts_with(" 20L")
}

test "a rival who's out of sight is shown at the edge" {
  var game = Game.at_the_gun()
  expect game.press("", after: 10s).lines()[4].ends_with(" m >")
}

test "the results follow the finish, with each split and stride count beside the rivals'" {
  var game = Game.at_the_gun()
  finished = game.finish_at_interval(270ms)
  expect game.press(" fj").contains("Finished in 51.65")

  screen = game.press("", after: 1500ms)
  expect screen.contains("You finish 3rd in 51.65")
  rows = screen.lines().map(line => line.words().list().join(" "))
  expect rows[4] == "1 Okafor 2 Lindqvist 3 YOU 4 Baptiste"
  expect rows[6].words().list()[6..8] == ["5.67", "20LX"]
  expect rows[15].words().list()[6..8] == ["5.22", "18Ls"]
  expect rows[16].words().list()[5..7] == ["5.93", "{finished.run_in}"]
  expect rows[17].words().get(3) == "51.65"

  // The player's fingers may still be running.
  expect game.press("fjfjdk") == screen
  expect game.press(" ").contains("On your marks") and game.strides() == 0
}

test "only a faster lap becomes the personal best" {
  var game = Game.new()
  expect game.race_at_interval(270ms).contains("A new personal best!\n")
  expect game.race_at_interval(270ms).contains("Against your best: +0.00")

  slower = game.race_at_interval(400ms)
  expect slower.contains("Against your best: +") and slower.lines()[4].contains("Your best")
  expect slower.lines()[17].ends_with("51.65") and game.state.best.lap?.time == 5165

  faster = game.race_at_interval(262ms)
  expect faster.contains("A new personal best! -") and faster.lines()[4].contains("Old best")
  expect faster.lines()[17].ends_with("51.65")
    and game.state.best.lap is some(best)
    and best.time < 5165
}

test "each hurdle is compared with the best, and giving up leaves the best alone" {
  var game = Game.new()
  _ = game.race_at_interval(270ms)
  game.start_race()
  screen = game.tap_at_interval(21, 262ms)
  expect screen.contains("Best 51.65") and screen.contains("at 5.53  -0.14")
  expect game.press("\x1b").contains("Personal best 51.65   20 15 15 14 16 15 15 15 16 18")
}

test "a player who does just what the screen says gets the counts and legs that it forecast" {
  set_time_limit(120s)
  var game = Game.at_the_gun(), screen = game.screen(), interval = 270ms, forecasts = List<Text>()
  while not screen.contains("Finished in") {
    outlook = copy screen.lines()[19]
    if outlook.contains("tap faster") or outlook.contains("quicken") {
      interval = max(interval - 10ms, 250ms)
    } else if outlook.contains("tap slower") {
      interval = min(interval + 10ms, 310ms)
    }

    screen = game.press(key_for_first_mark(screen), after: interval)
    expect not screen.contains("Other foot!")

    // As in "Next 2/10  13 strides   LEFT leads".
    if screen.contains("Hurdle {forecasts.size + 1}:") {
      words = outlook.words().list()
      forecasts.push("{words[2]}{words[4][..1]}")
    }
  }

  expect screen.lines()[1].words().list().join(" ") == forecasts.join(" ")
  expect game.state.best.lap?.time is some(time)
    and screen.contains("Finished in {in_seconds(time)}")
}

type Move = run(steps: Steps, interval: u8) | key(Pressed) | wait(u16) | resize(u8, u8)
type Steps = Int where 0 <= it <= 60

table Pressed | bytes: Str {
  left        | "f"
  right       | "j"
  push        | "k"
  ease        | "d"
  add         | "a"
  subtract    | "s"
  open_plan   | "p"
  next_hurdle | "\x1b[B"
  fewer       | "\x1b[D"
  start       | " "
  give_up     | "\x1b"
}

test "no mix of taps, waits and window sizes breaks the screen" (moves: List<Move>) {
  set_time_limit(120s)
  var game = Game.at_the_gun()
  for move in moves.first_items(12) {
    match move {
      :run(steps, interval) => _ = game.tap_at_interval(steps, 2ms * Int(interval))
      :key(key) => _ = game.press(key.bytes)
      :wait(ms) => _ = game.press("", after: 1ms * Int(ms))
      :resize(columns, rows) => game.session.resize((columns, rows))
    }
  }

  game.session.resize((80, 24))
  expect game.screen().contains("Q to quit") or game.screen().contains("Q quit")
}

test "a runner who wanders off for a day can still finish" {
  var game = Game.at_the_gun()
  _ = game.tap_at_interval(40, 270ms)
  expect game.press("", after: 24h).contains("86410.80")
  _ = game.finish_at_interval(1s)
  expect game.press("", after: 1500ms).contains("You finish 4th")
}

test "a player who stops on the line is told that there's a stride to go" {
  var game = Game.at_the_gun(), screen = game.screen()
  while not screen.contains("No more hurdles") or marks_on(screen).size > 1 {
    screen = game.press(key_for_first_mark(screen), after: 270ms)
  }

  expect game.press("", after: 5s).contains("1 stride to go")
}

test "a beginner who taps too slowly to clear a hurdle is told so" {
  var game = Game.at_the_gun()
  expect game.tap_at_interval(20, 600ms).lines()[19].ends_with("too slow to clear it")
}

test "the advice to add a stride is shown whole when the weaker leg leads" {
  var game = Game.at_the_gun(), line = ""
  while not (line.contains("RIGHT leads") and line.contains("quicken")) {
    expect game.state.best.lap is none
    line = game.tap_at_interval(2, 320ms).lines()[19]
  }

  expect line.ends_with("add a stride")
}

test "a warning is shown with its reason" {
  var game = Game.new()
  set_warnings(
    edit game.state,
    `Your best isn't saved: "/home/ann/.local/state/thirteen-strides/best.json": the disk is full`,
  )
  expect game.screen().contains("is full")
}

test "a warning of any length is shown whole, and leaves the keys in view" {
  var game = Game.new()
  if each(false, true) { _ = game.race_at_interval(270ms) }
  for depth in 0..30 {
    set_warnings(
      edit game.state,
      `Can't read your best: "` + "/folder".repeat(depth) + `": access is denied`,
    )
    screen = game.screen()
    expect screen.words().list().join("").ends_with(game.state.best.warning.replace(" ", ""))
    expect screen.contains("Q to quit")
  }
}

test "both warnings fit below each screen, without covering any of it" {
  var game = Game.new()
  _ = game.race_at_interval(270ms)
  before = game.press(each("", "p", "\x1b"))
  folder = "/home/ann/.local/state/thirteen-strides"
  set_warnings(
    edit game.state,
    "Your best isn't saved: \"{folder}/best.json\": the disk is full",
    "Your plan isn't saved: \"{folder}/plan.json\": the disk is full",
  )
  expect game.screen().words().list().join(" ")
    == [before.words().list().join(" "), game.state.best.warning, game.state.plan.warning].join(" ")
}

// Types the keys, and returns what the Legs line says after its bar.
fn Game.promise(edit self, keys: Str = "") -> Text {
  @press(keys).lines()[22].words().list()[2..].join(" ")
}

test "in the blocks, the promised count is to the first hurdle, and follows the effort" {
  var game = Game.new()
  expect game.promise(" ") == "Good for 19 strides"
  expect game.promise("d") == "Good for 20 strides"
  expect game.promise("kk") == "Good for 18 strides"
}

test "after a hit, the promised count can be made, and easing off changes it at once" {
  var game = Game.at_the_gun()
  game.hold_beat(21, 270ms)
  expect game.screen().contains("Hurdle 1: HIT after 20 strides")
  expect game.promise() == "Good for 14 strides"
  expect game.promise("d") == "Good for 15 strides"
  expect game.promise("k") == "Good for 14 strides"

  game.hold_beat(15, 300ms)
  expect game.screen().contains("Hurdle 2: clean, weaker leg after 14 strides")
}

test "the promised count allows for a hit with the weaker leg" {
  var game = Game.at_the_gun()
  game.hold_beat(34, 280ms)
  expect game.screen().contains("Hurdle 2: HIT, weaker leg")
  expect game.promise() == "Good for 15 strides"
}

test "a count that reaches the hurdle, but never cleanly, isn't promised" {
  var game = Game.at_the_gun()
  game.hold_beat(21, 260ms)
  expect game.screen().contains("Hurdle 1: clean")
  expect game.promise() == "Good for 13 strides"
  expect game.promise("k") == "Good for 12 strides"
}

test promise_at_260_ms {
  32 => "Good for 13 strides"
  33 => "No clean takeoff at this effort"
  34 => "No clean takeoff at this effort"
  35 => "Good for 13 strides"
  37 => "Good for 13 strides"
  38 => "Good for 14 strides"
}

fn promise_at_260_ms(taps: Int) -> Text {
  var game = Game.at_the_gun()
  game.hold_beat(taps, 260ms)
  expect game.screen().contains("Hurdle 2: stretched") == (taps >= 35)
  game.promise()
}

test "from the last hurdle on, the Legs line has its bar and no promise" {
  var game = Game.at_the_gun()
  while game.player().splits.size < 10 { game.hold_beat(1, 280ms) }
  loop {
    line = copy game.screen().lines()[22]
    expect line.count("■") + line.count("·") == 30 and game.promise() == ""
    if game.player().lap is not none { break }
    game.hold_beat(1, 280ms)
  }
}

// Returns the plan screen's counts and legs, as in "20L 13L 14R".
fn plan_on(screen: Str) -> Text {
  rows = screen.lines()[4..14].map(line => line.replace("<", "").replace(">", ""))
  rows
    .map(row => {
      words = row.words().list()
      "{words[1]}{words[2][..1].upper_ascii()}"
    })
    .join(" ")
}

test "P opens the plan from the title and the results, which both say so, but not from a race" {
  var game = Game.new()
  screen = if each(false, true) { game.race_at_interval(270ms) } else { game.screen() }
  expect screen.contains("P to plan") and game.press(each("p", "P")).contains("Your plan")
  expect game.press("\x1b").contains("B  E  T  W  E  E  N")
  expect game.press("p" + each(" ", "\r")).contains("On your marks")
  expect game.press("p").contains("On your marks")
}

test "the starting plan leads with the left at every hurdle but the seventh" {
  var game = Game.new()
  screen = game.press("p")
  expect plan_on(screen) == "20L 13L 13L 13L 13L 13L 14R 14L 15L 15L"
  expect words_in(screen, 16) == "The weaker leg leads at 1 hurdle" and screen.contains("STEADY")
}

test "an even count to hurdle 2 puts eight hurdles on the weaker leg" {
  var game = Game.new()
  screen = game.press("p{down}{right}")
  expect plan_on(screen) == "20L 14R 13R 13R 13R 13R 14L 14R 15R 15R"
  expect words_in(screen, 16) == "The weaker leg leads at 8 hurdles"
  expect words_in(screen, 5).starts_with("2 < 14 >") and screen.count("<") == 1
}

test "the chosen hurdle, the counts and the effort all stop at their limits" {
  var game = Game.new()
  expect words_in(game.press("p{up}" + left.repeat(3)), 4).starts_with("1 < 18 >")
  expect words_in(game.press(right.repeat(9)), 4).starts_with("1 < 26 >")
  expect words_in(game.press(down.repeat(10) + left.repeat(4)), 13).starts_with("10 < 12 >")
  expect words_in(game.press(up + right.repeat(6)), 12).starts_with("9 < 20 >")
  expect game.state.plan.current
    == Plan { counts: [26, 13, 13, 13, 13, 13, 14, 14, 20, 12], effort: :steady }
  expect game.press("kK").contains("HARD") and game.press("d").contains("STEADY")

  screen = game.press("Dd")
  expect screen.contains("EASY") and game.press("fjasp") == screen
}

test "a race starts at the plan's effort, and a change of effort there leaves the plan alone" {
  var game = Game.new()
  expect game.press("pk ").contains("HARD") and game.press("dd").contains("EASY")
  expect game.press("\x1b ").contains("HARD")
}

// Types the keys, and returns the call's row without its pacer or its keys.
fn Game.call(edit self, keys: Str = "") -> Text {
  words_in(@press(keys), 3).trim_suffix("A more S fewer").cut('[').0.trim()
}

test "in the blocks, S changes the call as far as its limit, for this race only" {
  var game = Game.new()
  expect game.call(" ") == "Call 20 LEFT 3.9 taps/s (255 ms)"
  expect game.call("s") == "Call 19 RIGHT 3.4 taps/s (290 ms)"
  expect game.call("S") == "Call 18 LEFT Can't make 18 cleanly"
  expect game.call("s") == "Call 18 LEFT Can't make 18 cleanly"
  expect game.call("a".repeat(9)).starts_with("Call 26 LEFT")
  expect game.call("\x1b ") == "Call 20 LEFT 3.9 taps/s (255 ms)"
}

test "adding a stride swaps the call's leg and those after it, and the beat follows" {
  var game = Game.at_the_gun()
  game.hold_beat(21, 260ms)
  expect game.screen().contains("Hurdle 1: clean") and game.player().legs.beat == 272
  expect game.call() == "Call 13 LEFT 3.7 taps/s (270 ms)"
  expect game.call("a") == "Call 14 RIGHT 4.3 taps/s (235 ms)"
  expect words_in(game.screen(), 1) == "20L 14R 13R 13R 13R 13R 14L 14R 15R 15R"
  expect game.call("A".repeat(7)).starts_with("Call 20 RIGHT")
  expect game.call("s".repeat(9)).starts_with("Call 12 RIGHT")
}

test "a change of effort changes the beat, and not the call" {
  var game = Game.at_the_gun()
  game.hold_beat(21, 260ms)
  expect game.call("k") == "Call 13 LEFT 4.1 taps/s (245 ms)"
}

test "after a hit, the call stays until it's changed to one that can be made" {
  var game = Game.at_the_gun()
  game.hold_beat(21, 270ms)
  expect game.screen().contains("Hurdle 1: HIT")
  expect game.call() == "Call 13 LEFT Can't make 13 cleanly"
  expect game.call("a") == "Call 14 RIGHT 3.3 taps/s (300 ms)"
  expect game.call("a") == "Call 15 LEFT 4.0 taps/s (250 ms)"

  game.hold_beat(16, 250ms)
  expect game.screen().contains("Hurdle 2: clean after 15 strides, at 9.75")
  expect game.call().starts_with("Call 13 LEFT")
}

test "the coming legs follow from the last real lead" {
  var game = Game.at_the_gun()
  game.hold_beat(20, 280ms)
  expect game.call().starts_with("Call 13 RIGHT")
  expect words_in(game.screen(), 1) == "19R 13R 13R 13R 13R 13R 14L 14R 15R 15R"
}

test "calls never move the feet, and there are none after the last hurdle" {
  var game = Game.at_the_gun()
  keys = each([""], ["a", "", "s", "ss", "", "aaa", "s"])
  var taps = 0
  while game.player().lap is none {
    has_call = not game.call(keys[taps % keys.size]).is_empty()
    expect has_call == (game.player().splits.size < 10)
    game.hold_beat(1, 260ms)
    taps += 1
  }

  expect game.player().lap?.time == 5011
  expect game.player().splits.map(split => split.strides)
    == [20, 13, 14, 15, 16, 14, 16, 17, 16, 17]
}

// Waits, and returns how many of the pacer's 20 cells are filled, or none if there's no pacer.
fn Game.pacer(edit self, after: Duration = 0s) -> Int? {
  row = words_in(@press("", after), 3)
  cells = try row.cut('[').1
  expect cells.count("█") + cells.count("·") == 20
  cells.count("█")
}

test "the pacer fills from the gun, and is full from the moment that the tap is due" {
  var game = Game.new()
  _ = game.press(" ")
  expect game.pacer() == 0 and game.pacer(after: 2400ms) == 0
  expect game.pacer(after: 128ms) == 10 and game.pacer(after: 126ms) == 19
  expect game.session.next_timeout() == 1ms
  expect game.pacer(after: 1ms) == 20 and game.pacer(after: 1h) == 20
}

test "the pacer fills from the footfall, which over a hurdle comes after the tap" {
  var game = Game.at_the_gun()
  game.hold_beat(20, 260ms)
  tap_time = game.player().footfall_time + 260
  _ = game.press("f", after: 260ms)
  in_the_air = Duration.from_ms(game.player().footfall_time - tap_time)
  expect in_the_air > 20ms and game.pacer() == 0 and game.pacer(after: in_the_air) == 0
  expect game.pacer(after: 269ms) == 19 and game.pacer(after: 1ms) == 20
}

// Types the keys, and returns the advice.
fn Game.advice(edit self, keys: Str = "") -> Text {
  last = @press(keys).lines()[19].split_text("  ").list().last() else panic("the row has parts")
  last.trim()
}

test "the advice steers toward the call's beat" {
  var game = Game.at_the_gun()
  expect game.advice() == "gathering speed..."
  game.hold_beat(21, 260ms)
  expect game.advice() == "hold it" and game.advice("a") == "tap faster"
  expect game.advice("sd") == "tap slower"
}

test "with no beat, there's no pacer, and the advice goes by the forecast" {
  var game = Game.at_the_gun()
  game.hold_beat(21, 270ms)
  expect game.pacer() is none and game.advice() == "gathering speed..."
}

test "after a stop, the advice follows the beat for as long as there is one" {
  var game = Game.at_the_gun()
  game.hold_beat(3, 700ms)
  expect game.player().legs.beat > 450 and game.beat() == 290 and game.advice() == "tap faster"
  expect game.advice("aa") == "tap faster" and game.pacer() is not none

  game.hold_beat(1, 700ms)
  expect game.call("ss") == "Call 20 LEFT Can't make 20 cleanly"
  expect game.advice() == "too slow to clear it"
}

// Returns the plan screen's splits, and then its finish or where it breaks down.
fn rehearsal_on(screen: Str) -> Text {
  rows = screen.lines()[4..15].filter(line => line.size > 54)
  rows.map(row => row[54..].trim()).join(" ")
}

test "the rehearsal follows each edit, and is never a personal best" {
  var game = Game.new()
  expect rehearsal_on(game.press("p"))
    == "5.47 9.29 13.17 17.16 21.24 25.44 29.38 33.79 37.82 42.26 47.20"
  expect words_in(game.screen(), 14) == "Finish 47.20"
  expect words_in(game.press("k"), 14) == "Finish 47.63"
  expect rehearsal_on(game.press("dd")).ends_with("Breaks down at hurdle 6")
  expect game.state.best.lap is none and not game.press("\x1b").contains("Personal best")
}

test "a rehearsal that breaks down has the splits before that, and the plan can still be raced" {
  var game = Game.new()
  screen = game.press("p{down.repeat(6)}{left}{down}{left}{down}{left}{left}{down}{left}{left}")
  expect game.state.plan.current.counts == [20, 13, 13, 13, 13, 13, 13, 13, 13, 13]
  expect rehearsal_on(screen) == "5.47 9.29 13.17 17.16 21.24 25.44 29.67 Breaks down at hurdle 8"
  expect words_in(game.press(" "), 1) == "20L 13L 13L 13L 13L 13L 13L 13L 13L 13L"
}

test "with 14 to hurdle 2, the rehearsal breaks down at hurdle 6" {
  var game = Game.new()
  expect rehearsal_on(game.press("p{down}{right}")).ends_with("Breaks down at hurdle 6")
}

test "18 to the first hurdle takes a hard effort" {
  var game = Game.new()
  expect rehearsal_on(game.press("p{left}{left}")) == "Breaks down at hurdle 1"
  expect words_in(game.press(left + "k"), 14) == "Finish 47.20"
}

test "21 to the first hurdle is rehearsed, though no multiple of 5 ms makes it" {
  var game = Game.new()
  expect rehearsal_on(game.press("p{right}"))
    == "5.32 9.41 13.47 17.65 21.88 Breaks down at hurdle 6"
  expect words_in(game.press("{down}{right}"), 14) == "Finish 47.65"
}

test "holding 238 ms clears the first hurdle after 21 strides" {
  var game = Game.new()
  expect game.call("p{right} ") == "Call 21 RIGHT 4.2 taps/s (238 ms)"
  _ = game.press("", after: 2400ms)
  game.hold_beat(22, 238ms)
  expect game.screen().contains("Hurdle 1: clean, weaker leg after 21 strides, at 5.32")
}

test call_in_the_blocks {
  "aaa"     => "Call 23 RIGHT 4.7 taps/s (212 ms)"
  "daaaaa"  => "Call 25 RIGHT 4.9 taps/s (203 ms)"
  "daaaaaa" => "Call 26 LEFT Can't make 26 cleanly"
  "aaaaaa"  => "Call 26 LEFT Can't make 26 cleanly"
  "kaaaaaa" => "Call 26 LEFT Can't make 26 cleanly"
}

fn call_in_the_blocks(keys: Str) -> Text {
  var game = Game.new()
  game.call(" {keys}")
}

test "a count is promised even if no multiple of 5 ms makes it" {
  var game = Game.new()
  game.start_race("pd ")
  game.hold_beat(24, 240ms)
  expect game.promise() == "Good for 13 strides"
  expect game.call().starts_with("Call 13") and game.beat() == 393
}

// Returns the milliseconds of the beat that's shown.
fn Game.beat(edit self) -> Int? { (try @call().cut('(').1).trim_suffix(" ms)").to_int() }

// Makes a tap after each gap, and returns the beat that's shown after each.
fn Game.beats_after(edit self, gaps: [Int]) -> List<Int?> {
  var beats = List<Int?>()
  for gap in gaps {
    @hold_beat(1, Duration.from_ms(gap))
    beats.push(@beat())
  }

  beats
}

test "the beat with three strides to go stays until the landing, and so do the pacer and advice" {
  var game = Game.at_the_gun()
  game.hold_beat(14, 260ms)
  expect game.beats_after([260, 260, 260]) == [245, 235, 220]
  for key in ["j", "f", "j"] {
    expect game.pacer(after: 219ms) == 19 and game.session.next_timeout() == 1ms
    expect game.pacer(after: 1ms) == 20
    _ = game.press(key, after: 40ms)
    expect game.beat() == 220 and game.advice() == "tap faster"
  }

  expect game.pacer(after: 219ms) == 19 and game.pacer(after: 1ms) == 20
  expect game.press("f", after: 40ms).contains("Hurdle 1: clean after 20 strides, at 5.50")
  expect game.beat() == 270
}

// Three strides from hurdle 1, with a beat of 265.
fn Game.committed() -> Game {
  var game = Game.at_the_gun()
  game.hold_beat(8, 255ms)
  game.hold_beat(9, 260ms)
  expect game.beat() == 265
  game
}

test "uneven taps leave a settled beat alone, and the advice steers toward it" {
  var game = Game.committed()
  for (gap, advice) in [(275ms, "hold it"), (240ms, "tap slower"), (275ms, "hold it")] {
    game.hold_beat(1, gap)
    expect game.beat() == 265 and game.advice() == advice
  }

  game.hold_beat(1, 260ms)
  expect game.screen().contains("Hurdle 1: clean after 20 strides, at 5.49")
}

test "a change of effort works a settled beat out afresh, and the new one stays" {
  var game = Game.committed()
  expect game.beats_after([270]) == [265]
  expect game.call("k").ends_with("(225 ms)")
  expect game.beats_after([260, 260, 260]) == [225, 225, 245]
  expect game.screen().contains("Hurdle 1: clean after 20 strides, at 5.47")
}

test "a change of call works a settled beat out afresh, and the new one stays" {
  var game = Game.at_the_gun()
  game.hold_beat(19, 260ms)
  expect game.call("a") == "Call 21 RIGHT Can't make 21 cleanly"
  expect game.call("s") == "Call 20 LEFT 3.3 taps/s (300 ms)"
  expect game.beats_after([260]) == [300]
}

test "the strides to go are counted from the call, and not from the plan" {
  var game = Game.at_the_gun()
  game.hold_beat(21, 260ms)
  expect game.call("a").starts_with("Call 14")
  game.hold_beat(9, 235ms)
  expect game.beats_after([235; 5]) == [245, 255, 255, 255, 255]
  game.hold_beat(1, 235ms)
  expect game.screen().contains("Hurdle 2: clean, weaker leg after 14 strides, at 9.13")
}

test "with no beat in the last strides, the first that's found stays" {
  var game = Game.at_the_gun()
  game.hold_beat(18, 260ms)
  expect game.call("k") == "Call 20 LEFT Can't make 20 cleanly"
  expect game.beats_after([260, 450]) == [450, 450]
  game.hold_beat(1, 450ms)
  expect game.screen().contains("Hurdle 1: clean")
}

test "a beat that isn't a multiple of 5 ms stays too, even once one of those would make the call" {
  var game = Game.at_the_gun()
  _ = game.press("s")
  game.hold_beat(11, 273ms)
  game.hold_beat(5, 360ms)
  expect game.beat() == 263 and game.beats_after([263; 3]) == [263, 263, 263]
  expect beat_for(game.player(), 19) == 285

  game.hold_beat(1, 263ms)
  expect game.screen().contains("Hurdle 1: clean, weaker leg after 19 strides")
}

test "K at hard leaves a settled beat alone" {
  var game = Game.new()
  game.start_race("pk ")
  game.hold_beat(16, 240ms)
  expect game.beats_after([240; 4]) == [245, 245, 245, 245]
  expect game.call("k").ends_with("(245 ms)")
}

// Rule 11 of NOTES.md.
test "a settled beat that would now miss the call gives way to one that makes it, or to none" {
  var game = Game.at_the_gun()
  game.hold_beat(17, 260ms)
  expect game.beats_after([350, 350]) == [220, 450]
  if each(false, true) {
    expect game.beats_after([450]) == [450]
    game.hold_beat(1, 450ms)
    expect game.screen().contains("Hurdle 1: clean after 20 strides")
  } else {
    game.hold_beat(1, 350ms)
    expect game.call() == "Call 20 LEFT Can't make 20 cleanly" and game.pacer() is none
  }
}

// Edits the starting plan, and races it on the beats that the screen gives.
fn expect_race_as_rehearsed(edits: Str) {
  var game = Game.new()
  screen = game.press("p{edits}")
  game.start_race()
  while game.beat() is some(beat) { game.hold_beat(1, Duration.from_ms(beat)) }

  // Every hurdle was clean, with the count and leg that the plan showed.
  splits = copy game.player().splits
  expect splits.all(split => split.clearance is :clean)
  expect words_in(game.screen(), 1) == plan_on(screen)

  var times = splits.map(split => in_seconds(split.time))
  if splits.size < 10 {
    // A beat that's been given is never lost on the way to the hurdle.
    expect game.call().contains("Can't make") and game.player().strides == 0
    times.push("Breaks down at hurdle {splits.size + 1}")
  } else {
    while game.player().lap is none { game.hold_beat(1, 250ms) }
    times.push(in_seconds(game.player().lap?.time else panic("it has finished")))
  }

  expect rehearsal_on(screen) == times.join(" ")
}

test "tapping on each beat that's given runs exactly the rehearsal's times" {
  expect_race_as_rehearsed(
    each("", "k", "d", "{left}{left}k", "{down}{right}", "{right}{down}{right}")
  )
}

// Plans that are far from the starting one mostly break down at once.
type Nudge = Int where -1 <= it <= 2

test "any plan is raced as it was rehearsed" (nudges: [Nudge; 10], effort: Effort) {
  set_time_limit(120s)
  moves = nudges.map(nudge => (if nudge < 0 { left } else { right }).repeat(nudge.abs()))
  expect_race_as_rehearsed(moves.join(down) + "dd" + "k".repeat(Int(effort)))
}

// Returns the results' column of planned counts.
fn plan_in_results(screen: Str) -> Text {
  screen.lines()[6..16].map(line => line.words().list()[1]).join(" ")
}

test "the results mark where the plan wasn't run, whatever was called, beside all five laps" {
  var game = Game.new()
  _ = game.race_at_interval(270ms)
  game.start_race(" s")
  game.hold_beat(40, 260ms)
  _ = game.press("a")
  while game.player().lap is none { game.hold_beat(1, 260ms) }

  screen = game.press("", after: 1500ms)
  expect screen.contains("in 50.11") and words_in(screen, 3) == "On plan at 2 of 10"
  expect plan_in_results(screen) == "20 13 13* 13* 13* 13* 14* 14* 15* 15*"
  expect words_in(screen, 4) == "1 Okafor 2 Lindqvist 3 YOU 4 Baptiste Old best"
  expect words_in(screen, 15).ends_with("5.22 18Ls")
}

test "the results are of the plan as it was edited" {
  var game = Game.new()
  _ = game.press("p{down}{down}{right}")
  screen = game.race_at_interval(260ms)
  expect plan_in_results(screen).starts_with("20 13 14 13*")
    and screen.contains("On plan at 3 of 10")
}
