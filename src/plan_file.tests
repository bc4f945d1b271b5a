import sim
import system { FakeDisk, FakeEnv, FakeLog }
import tasks
import ./state_folder { Damaged }

const path = "/state/thirteen-strides/plan.json"
const sample = `{"counts":[20,13,13,13,13,13,14,14,15,15],"effort":"steady"}`

with Env = FakeEnv { vars: Map.of_pairs([("XDG_STATE_HOME", "/state")]), arguments: [] },
  Fs, Disk, FileInfo, FileControl = FakeDisk.new(),
  Log = FakeLog.new()

// For the tests of how a warning is drawn.
pub fn with_warning(kept: KeptPlan, warning: Str) -> KeptPlan { KeptPlan { ..kept, warning } }

fn plan_from(first: Size) -> Plan {
  var planned = starting_plan
  planned.counts[0] = first
  planned
}

test "the last plan that was saved is the one that's loaded" {
  expect load() is none
  for first in [18, 26, 20] {
    save(plan_from(first))
    expect load() == plan_from(first)
  }

  expect Fs.files[path] == sample
}

test "copies of the game that save at once all succeed, and leave one of their plans" {
  plans = [plan_from(18), plan_from(19), plan_from(21)]
  _ = simulate(only: [], () => tasks.map(plans, planned => save(planned)))
  expect load() is some(saved) and plans.has(saved)
}

test "a crash during a save leaves the old plan or the new one" {
  save(plan_from(18))
  simulate(() => sim.with_crashes(() => {
    save(plan_from(19)) catch _ {}
  }))

  Disk.restart(Sim.below(9))
  expect load() == plan_from(18) or load() == plan_from(19)
}

test "a file that's damaged or outside the limits is refused, and isn't overwritten" {
  damaged = each(
    "",
    "junk",
    "\{}",
    sample.replace("20", each("17", "27", "13", "-20", "20.5")),
    sample.replace("15]", each("11]", "21]", "15,15]")),
    sample.replace(",15]", "]"),
    sample.replace("steady", "flat out"),
  )
  Fs.files[path] = copy damaged.bytes
  expect load() fails Damaged { damage: :malformed(_), .. }
  expect save(starting_plan) fails Damaged { damage: :malformed(_), .. }
  expect Fs.files[path] == damaged
}

test "counts at the limits are read" {
  Fs.files[path] = copy `{"counts":[26,12,20,12,20,12,20,12,20,12],"effort":"easy"}`.bytes
  expect load() == Plan { counts: [26, 12, 20, 12, 20, 12, 20, 12, 20, 12], effort: :easy }
}
