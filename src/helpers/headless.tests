// The game with its files but no terminal, so that a test can make many moves quickly.
import extra/term_ui as ui
import ../app { App }
import ../lap { Lap }
import ../runner { Runner }
import ../view
import ./running { key_for, tap_after, taps_at_interval }
import ./screen_checks { words_in }

pub const up = "\x1b[A"
pub const down = "\x1b[B"
pub const right = "\x1b[C"
pub const left = "\x1b[D"

pub data Game { state: App, session: ui.Session }

// Reads whatever is saved, as the real game does.
pub fn Game.new(size: (Int, Int) = (80, 24)) -> Game {
  run_as_written()
  var game = Game { state: App.open(1), session: ui.Session.new(size) }

  _ = game.screen()
  game
}

pub fn Game.screen(edit self) -> Text {
  edit state = @state
  @session
    .render((edit provider) => with ui.View = edit provider {
      view.show(edit state, ui.elapsed().ms())
    })
    .text()
}

// Waits, types the keys, and returns the screen.
pub fn Game.press(edit self, keys: Str, after: Duration = 0s) -> Text {
  @session.advance(after)
  @session.send_keys(keys, uses_alt: false)
  @screen()
}

// Types the keys, which have to start a race, and waits for the gun.
pub fn Game.start_race(edit self, keys: Str = " ") {
  _ = @press(keys)
  _ = @press("", after: 2400ms)
}

pub fn Game.at_the_gun() -> Game {
  var game = Game.new()
  game.start_race()
  game
}

pub fn Game.player(self) -> Runner {
  :racing(heat) = @state.screen else panic("the race is on")
  heat.race.player
}

// Makes each tap `beat` after the footfall before it, which may have come later than its own tap.
pub fn Game.hold_beat(edit self, taps: Int, beat: Duration) {
  for _ in 0..taps {
    before = @player()
    _ = @press(key_for(before.footfall.foot.other()), after: beat)
    @session.advance(Duration.from_ms(@player().footfall_time - before.footfall_time) - beat)
  }
}

// Makes each tap `interval` after the one before, starting with the left foot, and returns the last
// screen.
pub fn Game.tap_at_interval(edit self, taps: Size, interval: Duration) -> Text {
  for tap in taps_at_interval(taps, interval.ms()) {
    _ = @press(key_for(tap.foot), after: interval)
  }

  @screen()
}

// Taps in that way until the finish, and returns the lap.
pub fn Game.finish_at_interval(edit self, interval: Duration) -> Lap {
  loop {
    _ = @tap_at_interval(2, interval)
    if @state.screen is :racing(heat) and heat.race.player.lap is some(finished) { return finished }
  }
}

// Starts another race, runs it, and returns the results.
pub fn Game.race_at_interval(edit self, interval: Duration) -> Text {
  _ = @press("\x1b")
  @start_race()
  _ = @finish_at_interval(interval)
  @press("", after: 1500ms)
}

// Runs the race that's on to its finish, without drawing each step or letting any time pass.
pub fn Game.finish_at_once(edit self, beat: Size) {
  while @state.screen is :racing(heat) and heat.race.player.lap is none {
    tap = tap_after(heat.race.player, beat)
    @state.tap(tap.foot, heat.gun + tap.time)
  }

  _ = @screen()
}

pub fn Game.strides(self) -> Int? {
  if @state.screen is :racing(heat) { heat.race.player.strides } else { none }
}

// Types the keys, and returns the call's row without its pacer or its keys.
pub fn Game.call(edit self, keys: Str = "") -> Text {
  words_in(@press(keys), 3).trim_suffix("A more S fewer").cut('[').0.trim()
}

// Returns the milliseconds of the beat that's shown.
pub fn Game.beat(edit self) -> Int? { (try @call().cut('(').1).trim_suffix(" ms)").to_int() }

// Waits, and returns how many of the pacer's 20 cells are filled, or none if there's no pacer.
pub fn Game.pacer(edit self, after: Duration = 0s) -> Int? {
  row = words_in(@press("", after), 3)
  cells = try row.cut('[').1
  expect cells.count("█") + cells.count("·") == 20
  cells.count("█")
}

// Types the keys, and returns the advice.
pub fn Game.advice(edit self, keys: Str = "") -> Text {
  last = @press(keys).lines()[19].split_text("  ").list().last() else panic("the row has parts")
  last.trim()
}

// Types the keys, and returns what the Legs line says after its bar.
pub fn Game.promise(edit self, keys: Str = "") -> Text {
  @press(keys).lines()[22].words().list()[2..].join(" ")
}
