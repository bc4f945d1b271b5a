// The marks on the track, the forecast, and the advice that goes by it when there's no beat.
import ../helpers/headless { Game, left }
import ../helpers/machine
import ../helpers/screen_checks { in_seconds }

with machine

// Returns the column and letter of each mark on the track.
fn marks_on(screen: Str) -> List<(Int, Char)> {
  var marks = List<(Int, Char)>()
  for column, char in screen.lines()[16].char_list() {
    if char is 'L' | 'R' { marks.push((column, char)) }
  }

  marks
}

fn key_for_first_mark(screen: Str) -> Str {
  (_, letter) = marks_on(screen).first() else panic("there's no mark to step on")
  if letter == 'L' { "f" } else { "j" }
}

test "the marks on the track alternate, a present stride apart, up to the counted takeoff" {
  var game = Game.at_the_gun()
  _ = game.tap_at_interval(21, 262ms)
  _ = game.press("j", after: 262ms)
  screen = game.press(each("d", "", "k"))
  :racing(heat) = game.state.screen else panic("the race is on")
  stride = heat.race.player.legs.stride()
  forecast = heat.race.player.forecast() else panic("there are hurdles left")

  // One stride has been taken since the hurdle. The runner is at column 11, and a column is 50 cm.
  for i, (column, letter) in marks_on(screen)[..forecast.strides - 1] {
    expect letter == if i % 2 == 0 { 'L' } else { 'R' }
    expect ((column - 11) * 500 - (i + 1) * stride).abs() < 500
  }

  expect screen.lines()[17].trim().ends_with(" {forecast.strides}")
  expect screen.lines()[1].starts_with(" 20L")
}

test "the forecast names the count and the leg that the hurdle is then taken with" {
  var game = Game.at_the_gun()
  expect game.tap_at_interval(18, 262ms).contains("20 strides   LEFT leads   tap faster")
  expect game.press("ss").contains("20 strides   LEFT leads   on the mark")
  expect game.tap_at_interval(3, 262ms).contains("Hurdle 1: clean after 20 strides, at 5.53")
}

test "when the call can't be made, the advice says which way to steer" {
  var close = Game.at_the_gun(), far = Game.at_the_gun()
  _ = (close.press("ss"), far.press("ss"))
  expect close.tap_at_interval(18, 270ms).contains("too close: tap faster")
  expect far.tap_at_interval(18, 280ms).contains("too far: tap slower")
}

test "a beginner who taps too slowly to clear a hurdle is told so" {
  var game = Game.at_the_gun()
  expect game.tap_at_interval(20, 600ms).lines()[19].ends_with("too slow to clear it")
}

test "the advice to add a stride is shown whole when the weaker leg leads" {
  var game = Game.at_the_gun(), line = ""
  while not (line.contains("RIGHT leads") and line.contains("quicken")) {
    expect game.state.best.lap is none
    line = game.tap_at_interval(2, 320ms).lines()[19]
  }

  expect line.ends_with("add a stride")
}

test "a player who stops on the line is told that there's a stride to go" {
  var game = Game.at_the_gun(), screen = game.screen()
  while not screen.contains("No more hurdles") or marks_on(screen).size > 1 {
    screen = game.press(key_for_first_mark(screen), after: 270ms)
  }

  expect game.press("", after: 5s).contains("1 stride to go")
}

test "a player who does just what the screen says gets the counts and legs that it forecast" {
  set_time_limit(120s)
  var game = Game.at_the_gun(), screen = game.screen(), interval = 270ms, forecasts = List<Text>()
  while not screen.contains("Finished in") {
    outlook = copy screen.lines()[19]
    if outlook.contains("tap faster") or outlook.contains("quicken") {
      interval = max(interval - 10ms, 250ms)
    } else if outlook.contains("tap slower") {
      interval = min(interval + 10ms, 310ms)
    }

    screen = game.press(key_for_first_mark(screen), after: interval)
    expect not screen.contains("Other foot!")

    // As in "Next 2/10  13 strides   LEFT leads".
    if screen.contains("Hurdle {forecasts.size + 1}:") {
      words = outlook.words().list()
      forecasts.push("{words[2]}{words[4][..1]}")
    }
  }

  expect screen.lines()[1].words().list().join(" ") == forecasts.join(" ")
  expect game.state.best.lap?.time is some(time)
    and screen.contains("Finished in {in_seconds(time)}")
}
