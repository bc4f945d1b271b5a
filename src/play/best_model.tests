// The best, its file and its warning, against a plain model.
import io
import ../best_file
import ../helpers/headless { Game }
import ../helpers/machine { best_path, put_file, screen_after_change }
import ../helpers/running { Rhythm }
import ../helpers/screen_checks { in_seconds }
import ../lap { Lap }
import ../main { saves_all_at_exit }

with machine

type Saved = nothing | junk | fast | middling | slow

table lap_in_file(saved: Saved) -> Lap? {
  :nothing or :junk => none
  :fast             => Rhythm.brisk.lap()
  :middling         => Rhythm.steady.lap()
  :slow             => Rhythm.mashing.lap()
}

fn replace_file(saved: Saved) {
  io.remove(best_path)
  if saved is :junk { put_file(best_path, "shopping list") }
  if lap_in_file(saved) is some(best) { best_file.save(best) }
}

table Pace | beat: Size | time: Int {
  quick    | 260        | 5011
  easy     | 300        | 5123
}

// After `run_and_hurry`, the next move comes before the game has had time to save.
type BestMove = start | run(Pace) | run_and_hurry(Pace) | put(Saved)

// The best's rules, from README.md and NOTES.md, as times. `is_due` is whether a save is about to
// be tried.
type BestModel {
  on_file: Int? = none,
  is_damaged: Bool = false,
  best: Int? = none,
  is_waiting: Bool = false,
  is_due: Bool = false,
  is_warned: Bool = false,
}

fn BestModel.put(edit self, saved: Saved) {
  replace_file(saved)
  (@on_file, @is_damaged) = (lap_in_file(saved)?.time, saved is :junk)
}

fn BestModel.is_beaten_by(self, time: Int) -> Bool { @best is not some(best) or time < best }

fn BestModel.save(edit self) {
  best = @best else panic("there's a best to save")
  (@is_due, @is_waiting, @is_warned) = (false, @is_damaged, @is_damaged)
  if not @is_damaged { @on_file = min(@on_file else best, best) }
}

fn BestModel.start(edit self) {
  if @on_file is some(time) {
    if @is_beaten_by(time) {
      (@best, @is_waiting, @is_due, @is_warned) = (time, false, false, false)
    }
  } else if not @is_damaged {
    if @is_waiting { @is_due = true } else { (@best, @is_warned) = (none, false) }
  }

  if @is_due { @save() }
}

fn BestModel.is_on_disk(self) -> Bool {
  if @is_damaged { return Fs.files[best_path] == "shopping list" }
  best_file.load()?.time == @on_file
}

fn expect_best_rules(first: Saved, moves: [BestMove]) {
  var model = BestModel {}
  model.put(first)
  (model.best, model.is_warned) = (model.on_file, model.is_damaged)
  var game = Game.new()
  for move in moves {
    if move is not :put(_) {
      _ = game.press("\x1b ")
      model.start()
      expect game.state.screen is :racing(heat) and heat.prior_best?.time == model.best
    }

    match move {
      :start => {}
      :run(pace) | :run_and_hurry(pace) => {
        game.finish_at_once(pace.beat)
        if model.is_beaten_by(pace.time) {
          (model.best, model.is_waiting, model.is_due) = (pace.time, true, true)
        }
      }
      :put(saved) => model.put(saved)
    }

    if move is not :run_and_hurry(_) {
      _ = game.press("", after: 100ms)
      if model.is_due { model.save() }
    }

    expect game.state.best.lap?.time == model.best and model.is_on_disk()
    expect game.state.best.warning.is_empty() != model.is_warned
  }

  if model.is_waiting { model.save() }
  expect saves_all_at_exit(game.state) != model.is_waiting and model.is_on_disk()
}

test "unless the file is deleted before a race, the time to beat is the fastest that was seen" {
  run_as_written()
  (earlier, later) = (each(Saved.all), each(Saved.all))
  replace_file(earlier)
  Stdin.after(1s, " ")
  top = copy screen_after_change(1500ms, () => replace_file(later)).lines()[0]

  expect top.contains("1st")
  match [earlier, later].filter_map(saved => lap_in_file(saved)?.time).min() {
    some(fastest) if later is not :nothing => expect top.contains("Best {in_seconds(fastest)}")
    else => expect not top.contains("Best")
  }
}

test "whenever best.json changes, the best follows the rules" (first: Saved, moves: [BestMove; 8]) {
  set_time_limit(120s)
  run_as_written()
  expect_best_rules(first, moves)
}

test "the best follows the rules when its file changes, and then again, after a lap" {
  set_time_limit(120s)
  run_as_written()
  lap = each(BestMove.run(:easy), :run_and_hurry(:easy))
  (second, third) = (each(Saved.all), each(Saved.nothing, :junk))
  expect_best_rules(each(Saved.all), [lap, :put(second), :start, :put(third), :run(:quick)])
}
