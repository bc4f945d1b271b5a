// What each key does, and which screen is drawn.
import extra/term_ui as ui
import extra/tui { Frame, Key }
import ./app { App, Screen }
import ./paint {
  badge, centered, fill_row, gray, green, night, red, span, stage_columns, stage_rows, write,
}
import ./panel
import ./planner
import ./results
import ./title
import ./track

const frame_time = 25ms
const save_delay = 100ms
const usual_keys_row = 21

// This runs again after every key or timer, so it changes the state only inside a handler.
// `now` is in milliseconds.
pub fn show(edit game: App, now: Int) {
  if game.screen is :racing(_) {
    if is_pressed('f', :left) { game.tap(:left, now) }
    if is_pressed('j', :right) { game.tap(:right, now) }
    if is_pressed('k', :up) { game.push_harder() }
    if is_pressed('d', :down) { game.ease_off() }
    if is_letter_pressed('a') { game.change_call(1) }
    if is_letter_pressed('s') { game.change_call(-1) }
    if ui.every("frame", frame_time) { game.tick(now) }
    redraw_when_tap_is_due(game, now)
  } else if is_pressed(' ', :enter) {
    game.start_race(now)
  } else if game.screen is :planning(_) {
    if ui.is_pressed(:up) { game.choose_hurdle(-1) }
    if ui.is_pressed(:down) { game.choose_hurdle(1) }
    if ui.is_pressed(:left) { game.change_count(-1) }
    if ui.is_pressed(:right) { game.change_count(1) }
    if is_letter_pressed('k') { game.push_harder() }
    if is_letter_pressed('d') { game.ease_off() }
  } else if is_letter_pressed('p') {
    game.show_plan()
  }

  if ui.is_pressed(:escape) { game.show_title() }
  if is_letter_pressed('q') { ui.quit() }
  if game.best.saving is :due and ui.every("save", save_delay) { game.save_best() }
  ui.canvas((edit frame) => draw(edit frame, game, now))
}

// Waiting for the next frame could fill the pacer as much as `frame_time` late.
fn redraw_when_tap_is_due(game: App, now: Int) {
  :racing(heat) = game.screen else return
  beat = heat.call()?.beat else return
  wait = heat.time_to_tap(beat, now - heat.gun)
  if wait > 0 { _ = ui.after("tap", Duration.from_ms(wait)) }
}

// Caps Lock is easy to hit in a sprint, so it makes no difference.
fn is_letter_pressed(letter: Char) -> Bool {
  ui.is_pressed(:char(letter)) or ui.is_pressed(:char(letter.upper_ascii()))
}

fn is_pressed(letter: Char, alternative: Key) -> Bool {
  is_letter_pressed(letter) or ui.is_pressed(alternative)
}

fn draw(edit frame: Frame, game: App, now: Int) {
  if frame.columns < stage_columns or frame.rows < stage_rows {
    frame.put(0, 0, "Enlarge to {stage_columns} x {stage_rows}", tui.Style {})
    frame.put(0, 1, "Q quits", tui.Style {})
    return
  }

  var stage = Frame.new((stage_columns, stage_rows))
  for row in 0..stage_rows { fill_row(edit stage, row, night) }
  match game.screen {
    :title => title.draw(edit stage, game.best.lap)
    :planning(chosen) => planner.draw(edit stage, game.plan.current, chosen)
    :results(field, prior_best) => results.draw(edit stage, field, prior_best, game.plan.current)
    :racing(heat) => {
      track.draw(edit stage, heat.race, now - heat.gun)
      panel.draw(edit stage, heat, now - heat.gun)
    }
  }

  if keys_on(game.screen) is some(keys) {
    draw_footer(edit stage, keys, [game.best.warning, game.plan.warning])
  }

  for row in 0..frame.rows { fill_row(edit frame, row, night) }
  frame.put_frame((frame.columns - stage_columns) / 2, (frame.rows - stage_rows) / 2, stage)
}

// Warnings take the last rows, and push the keys up. The screens leave room for two warnings of two
// rows each, and longer ones cover the rows above those.
fn draw_footer(edit stage: Frame, keys: Str, warnings: [Text]) {
  rows = warnings
    .filter(warning => not warning.is_empty())
    .flat_map(warning => tui.wrap([span(warning, red)], stage_columns - 2))
  first_warning_row = stage_rows - rows.size
  keys_row = min(usual_keys_row, first_warning_row - 1)
  for row in keys_row..stage_rows { fill_row(edit stage, row, night) }
  centered(edit stage, keys_row, [badge(" Space ", green), span(" {keys}     Q to quit", gray)])
  for index, runs in rows { write(edit stage, 1, first_warning_row + index, runs) }
}

// What follows "Space" in the footer. A race has no footer.
table keys_on(screen: Screen) -> Str? {
  :title         => "to race     P to plan"
  :planning(_)   => "to race     Esc for help"
  :results(_, _) => "to race again     P to plan     Esc for help"
  :racing(_)     => none
}
