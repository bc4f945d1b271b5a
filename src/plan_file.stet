// The player's plan, and the rules for keeping it in plan.json from one run of the program to the
// next.
import json
import ./legs { Effort }
import ./plan { Direction, Hurdle, Plan, starting_plan, with_count_changed }
import ./state_folder { Saving, damaged, read_file, update_file }

pub type KeptPlan {
  pub readonly current: Plan,
  // The plan that this window last read or saved.
  pub readonly unedited: Plan,
  pub readonly saving: Saving = :done,
  // `current` only stands in for the player's own plan, which couldn't be read.
  pub readonly is_stand_in: Bool = false,
  // Any trouble with the file, which is shown between races.
  pub readonly warning: Text = "",
}
  // Only a change is saved, so a window that has none never undoes another's save.
  claim @saving is :failed or (@saving is :done) == (@current == @unedited)

fn without_edits(planned: Plan) -> KeptPlan { KeptPlan { current: planned, unedited: planned } }

// As the game starts. It can still be played if the file can't be read.
pub fn KeptPlan.open() -> KeptPlan {
  saved = load() catch e {
    warning = "Can't read your plan: {e}"
    return KeptPlan { ..without_edits(starting_plan), is_stand_in: true, warning }
  }

  without_edits(saved else starting_plan)
}

pub fn KeptPlan.change_count(edit self, hurdle: Hurdle, direction: Direction) {
  claim @current.effort == old @current.effort

  @change_to(Plan { ..@current, counts: with_count_changed(@current.counts, hurdle, direction) })
}

pub fn KeptPlan.set_effort(edit self, effort: Effort) { @change_to(Plan { ..@current, effort }) }

// A save that has failed is still tried again, even if the edit is then undone.
fn KeptPlan.change_to(edit self, edited: Plan) {
  @current = edited
  if @saving is not :failed {
    @saving = if edited == @unedited { :done } else { :due }
  }
}

// As the plan's screen opens or a race starts. Only a stand-in has the file looked at again.
pub fn KeptPlan.recheck(edit self) {
  @end_stand_in() catch _ {}  // Its warning is already showing.
}

// Fails if there's a stand-in, and the player's own plan still can't be read.
fn KeptPlan.end_stand_in(edit self) {
  // The player's own plan replaces the stand-in and its edits, and leaves nothing to save.
  claim if last load returned some(own) {
    old @is_stand_in and @current == own and @unedited == own and @saving is :done
  } else {
    @current == old @current and @unedited == old @unedited and @saving == old @saving
  }

  // A stand-in never gets to pass for the player's own plan while that's on file.
  claim if old @is_stand_in and not @is_stand_in { last load returned _ }

  if not @is_stand_in { return }
  match load() {
    some(own) => self = without_edits(own)
    none => (@is_stand_in, @warning) = (false, "")
  }
}

// The plan is as it was `before`, unless that was a stand-in and the player's own has been read.
pub spec fn KeptPlan.is_same_or_repaired(self, before: KeptPlan) -> Bool {
  @current == before.current
    or (before.is_stand_in and last load returned some(own) and @current == own)
}

// On leaving the plan's screen.
pub fn KeptPlan.save_or_warn(edit self) {
  @save_if_waiting() catch _ {}  // Its warning says why.
}

// As the game ends. A failure also sets the warning.
pub fn KeptPlan.save_if_waiting(edit self) {
  // With nothing to save, it's no failure that the file still can't be read.
  if @saving is :done { return @recheck() }

  @save_edits() catch e {
    (@saving, @warning) = (:failed, "Your plan isn't saved: {e}")
    fail e
  }
}

// A stand-in is never saved, since the file could be repaired at any moment.
fn KeptPlan.save_edits(edit self) {
  @end_stand_in()
  if @saving is :done { return }  // A repaired plan has replaced the edits.
  save(@current)
  self = without_edits(@current)
}

fn plan_json() -> Path { "{state_folder.path()}/plan.json" }

fn decode(file: Path, contents: [u8]) -> Plan {
  json.decode_saved<Plan>(contents) catch e { fail damaged(file, :malformed(e)) }
}

// Returns none if no plan has been saved.
pub fn load() -> Plan? {
  file = plan_json()
  decode(file, try read_file(file))
}

// The last save wins, but a plan that can't be read is left as it is.
pub fn save(planned: Plan) {
  file = plan_json()
  update_file(file, contents => {
    if contents is some(saved) { _ = decode(file, saved) }
    json.encode(planned)
  })
}
