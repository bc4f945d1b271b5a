// The personal best, and the rules for keeping it in best.json from one run of the program to the
// next.
import json
import ./lap { Lap, personal_best }
import ./state_folder { Saving, damaged, read_file, update_file }

// `warning` is any trouble with the file, which is shown between races.
pub type KeptBest {
  pub readonly lap: Lap?,
  pub readonly saving: Saving = :done,
  pub readonly warning: Text = "",
}
  // A best is never lost, and only a faster lap replaces it. `recheck` has the one exception.
  claim every method except [recheck] {
    if old @lap is some(earlier) {
      @lap is some(best) and (best == earlier or best.time < earlier.time)
    }
  }

// As the game starts. It can still be played if the file can't be read.
pub fn KeptBest.open() -> KeptBest {
  saved = load() catch e {
    return KeptBest { lap: none, warning: "Can't read your best: {e}" }
  }

  KeptBest { lap: saved }
}

// What a look at the file found.
pub type Found = lap(Lap) | missing | unreadable

// A file that can't be read isn't reported here. Saving a new best will report the trouble.
fn look() -> Found {
  saved = load() catch _ { return :unreadable }
  if saved is some(best) { :lap(best) } else { :missing }
}

// As a race starts. Another copy of the game may have run a lap, or the player may have deleted the
// file.
pub fn KeptBest.recheck(edit self) {
  claim last look returned found and @follows(old self, found)
  claim if old @saving is not :done and last look returned :missing { @saving is :due }

  // A best stops waiting only if it's been beaten, and a lap from the file never starts to.
  claim (@saving is :done) == (old @saving is :done or @lap != old @lap)

  match look() {
    :lap(other) => if personal_best(@lap, other) != @lap { self = KeptBest { lap: other } }
    :missing => {
      if @saving is :done { @lap = none } else { @saving = :due }
      @warning.clear()
    }
    :unreadable => {}
  }
}

// Whether this is the best to race against, given the one `before` and what was found on file.
pub spec fn KeptBest.follows(self, before: KeptBest, found: Found) -> Bool {
  match found {
    // It's the faster of that lap and this game's own best.
    :lap(other) => @lap is some(best)
      and best.time <= other.time
      and (best == before.lap or best == other)
      and if before.lap is some(earlier) { best == earlier or best.time < earlier.time }

    // Only deleting the file forgets a best, and never one that's waiting to be saved.
    :missing => if before.saving is :done { @lap is none } else { @lap == before.lap }
    :unreadable => @lap == before.lap
  }
}

// As a lap is finished.
pub fn KeptBest.record(edit self, finished: Lap) {
  if personal_best(@lap, finished) != @lap { (@lap, @saving) = (finished, :due) }
}

// Just after a lap, and as a race starts. A save that has failed isn't due again until a race
// starts with no file.
pub fn KeptBest.save_if_due(edit self) {
  if @saving is :due {
    @save_if_waiting() catch _ {}  // Its warning says why.
  }
}

// As the game ends, when even a save that has failed is tried again. A failure also sets the
// warning.
pub fn KeptBest.save_if_waiting(edit self) {
  if @saving is :done { return }
  best = @lap else return
  save(best) catch e {
    (@saving, @warning) = (:failed, "Your best isn't saved: {e}")
    fail e
  }

  (@saving, @warning) = (:done, "")
}

fn best_json() -> Path { "{state_folder.path()}/best.json" }

// A lap that nobody could have run counts as damage, since it might never be beaten.
fn decode(file: Path, contents: [u8]) -> Lap {
  saved = json.decode_saved<Lap>(contents) catch e { fail damaged(file, :malformed(e)) }
  if not saved.could_be_run() { fail damaged(file, :impossible_lap) }
  saved
}

// Returns none if no lap has been saved.
pub fn load() -> Lap? {
  claim if succeeds and result is some(best) { best.could_be_run() }

  file = best_json()
  decode(file, try read_file(file))
}

// Another copy of the game may have saved a faster lap since `load`, and then that one stays. A
// best that can't be read is left as it is.
pub fn save(finished: Lap) {
  file = best_json()
  update_file(file, contents => {
    earlier: Lap? = if contents is some(saved) { decode(file, saved) } else { none }
    json.encode(personal_best(earlier, finished))
  })
}
