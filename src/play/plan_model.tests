// The plan, its file and its warning, against a plain model.
import io
import json
import ../helpers/headless { Game }
import ../helpers/machine { plan_path, put_file }
import ../main { saves_all_at_exit }
import ../plan { Plan, starting_plan }
import ./stand_in { mistyped_plan, repaired_text }

with machine

// What the player can leave at plan.json.
table PlanFile | text: Str?    | planned: Plan? {
  deleted      | none          | none
  mistyped     | mistyped_plan | none
  repaired     | repaired_text | Plan { counts: [20, 13, 13, 13, 13, 14, 14, 15, 15, 16], effort: :steady }
}

fn PlanFile.put(self) {
  io.remove(plan_path)
  if @text is some(text) { put_file(plan_path, text) }
}

type PlanMove = open | add | subtract | race | escape | put(PlanFile)

// The plan's rules, from README.md and NOTES.md. `saved` is what the game has saved since the
// player put `file`.
type PlanModel {
  file: PlanFile,
  saved: Plan? = none,
  planned: Plan,
  unchanged: Plan?,
  is_stand_in: Bool,
  is_warned: Bool,
}

fn PlanModel.look(edit self) {
  if not @is_stand_in or @file is :mistyped { return }
  (@is_stand_in, @is_warned) = (false, false)
  if @file.planned is some(own) { (@planned, @unchanged) = (own, own) }
}

// Returns false if there's a change that can't be saved.
fn PlanModel.save(edit self) -> Bool {
  @look()
  if @planned == @unchanged { return true }
  @is_warned = @file is :mistyped
  @unchanged = if @is_warned { none } else { @planned }
  @saved = @unchanged
  not @is_warned
}

fn PlanModel.is_on_disk(self) -> Bool {
  due: Text? = if @saved is some(saved) { json.encode(saved) } else { @file.text }
  Fs.files.get(plan_path)?.utf8() == due
}

fn expect_plan_rules(first: PlanFile, moves: [PlanMove]) {
  first.put()
  (planned, is_bad) = (first.planned else starting_plan, first is :mistyped)
  var model = PlanModel {
    file: first,
    planned,
    unchanged: planned,
    is_stand_in: is_bad,
    is_warned: is_bad,
  }

  var game = Game.new()
  for move in moves {
    is_planning = game.state.screen is :planning(_)
    is_racing = game.state.screen is :racing(_)
    match move {
      :open => {
        _ = game.press("p")
        if not is_planning and not is_racing { model.look() }
      }
      :add | :subtract => {
        _ = game.press(if move is :add { "\x1b[C" } else { "\x1b[D" })
        if is_planning {
          count = model.planned.counts[0] + if move is :add { 1 } else { -1 }
          if 18 <= count <= 26 { model.planned.counts[0] = count }
        }
      }
      :race => {
        _ = game.press(" ")
        if not is_racing { model.look() }
      }
      :escape => _ = game.press("\x1b")
      :put(file) => {
        file.put()
        (model.file, model.saved) = (file, none)
      }
    }

    if is_planning and move is :race | :escape { _ = model.save() }
    expect game.state.plan.current == model.planned and model.is_on_disk()
    expect game.state.plan.warning.is_empty() != model.is_warned
    if game.state.screen is :racing(heat) {
      expect heat.calls == model.planned.counts
        and heat.race.player.legs.effort == model.planned.effort
    }
  }

  expect saves_all_at_exit(game.state) == model.save() and model.is_on_disk()
}

test "whenever plan.json changes, the plan follows the rules" (moves: [PlanMove; 12]) {
  run_as_written()
  for first in PlanFile.all { expect_plan_rules(first, moves) }
}

test "the plan follows the rules for any three moves after an edit to the stand-in" {
  set_time_limit(120s)
  run_as_written()
  moves: List<PlanMove> =
    [:open, :add, :race, :escape] + PlanFile.all.map(file => PlanMove.put(file))
  expect_plan_rules(:mistyped, [:open, :add, each(moves), each(moves), each(moves)])
}
