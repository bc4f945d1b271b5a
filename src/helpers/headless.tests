// The game with its files but no terminal, so that a test can make many moves quickly.
import extra/term_ui as ui
import ../app { App }
import ../lap { Lap }
import ../runner { Runner }
import ../view
import ./running { key_for, tap_after, taps_at_interval }

pub const up = "\x1b[A"
pub const down = "\x1b[B"
pub const right = "\x1b[C"
pub const left = "\x1b[D"

pub data Game { state: App, session: ui.Session }

// Reads whatever is saved, as the real game does.
pub fn Game.new(size: (Int, Int) = (80, 24)) -> Game {
  run_as_written()
  var game = Game { state: App.open(1), session: ui.Session.new(size) }

  _ = game.screen()
  game
}

pub fn Game.screen(edit self) -> Text {
  edit state = @state
  @session
    .render((edit provider) => with ui.View = edit provider {
      view.show(edit state, ui.elapsed().ms())
    })
    .text()
}

// Waits, types the keys, and returns the screen.
pub fn Game.press(edit self, keys: Str, after: Duration = 0s) -> Text {
  @session.advance(after)
  @session.send_keys(keys, uses_alt: false)
  @screen()
}

// Types the keys, which have to start a race, and waits for the gun.
pub fn Game.start_race(edit self, keys: Str = " ") {
  _ = @press(keys)
  _ = @press("", after: 2400ms)
}

pub fn Game.at_the_gun() -> Game {
  var game = Game.new()
  game.start_race()
  game
}

pub fn Game.player(self) -> Runner {
  :racing(heat) = @state.screen else panic("the race is on")
  heat.race.player
}

// Makes each tap `beat` after the footfall before it, which may have come later than its own tap.
pub fn Game.hold_beat(edit self, taps: Int, beat: Duration) {
  for _ in 0..taps {
    before = @player()
    _ = @press(key_for(before.footfall.foot.other()), after: beat)
    @session.advance(Duration.from_ms(@player().footfall_time - before.footfall_time) - beat)
  }
}

// Makes each tap `interval` after the one before, starting with the left foot, and returns the last
// screen.
pub fn Game.tap_at_interval(edit self, taps: Size, interval: Duration) -> Text {
  for tap in taps_at_interval(taps, interval.ms()) {
    _ = @press(key_for(tap.foot), after: interval)
  }

  @screen()
}

// Taps in that way until the finish, and returns the lap.
pub fn Game.finish_at_interval(edit self, interval: Duration) -> Lap {
  loop {
    _ = @tap_at_interval(2, interval)
    if @state.screen is :racing(heat) and heat.race.player.lap is some(finished) { return finished }
  }
}

// Starts another race, runs it, and returns the results.
pub fn Game.race_at_interval(edit self, interval: Duration) -> Text {
  _ = @press("\x1b")
  @start_race()
  _ = @finish_at_interval(interval)
  @press("", after: 1500ms)
}

// Runs the race that's on to its finish, without drawing each step or letting any time pass.
pub fn Game.finish_at_once(edit self, beat: Size) {
  while @state.screen is :racing(heat) and heat.race.player.lap is none {
    tap = tap_after(heat.race.player, beat)
    @state.tap(tap.foot, heat.gun + tap.time)
  }

  _ = @screen()
}
