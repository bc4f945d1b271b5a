import sim
import system { FakeDisk, FakeEnv, FakeLog }
import tasks
import ./lap { Split }

const path = "/state/thirteen-strides/best.json"

with Env = FakeEnv { vars: Map.of_pairs([("XDG_STATE_HOME", "/state")]), arguments: [] },
  Fs, Disk, FileInfo, FileControl = FakeDisk.new(),
  Log = FakeLog.new()

fn lap_in(time: Size) -> Lap {
  splits = List.filled_by(10, i => Split {
    time: 400 * (i + 1),
    strides: 13,
    lead: :left,
    clearance: :clean,
  })

  Lap { splits, run_in: 18, time }
}

test "the fastest lap that was saved is the one that's loaded" {
  expect load() is none
  for time in [5000, 4800, 4900] { save(lap_in(time)) }
  expect load() == lap_in(4800)
}

test "copies of the game that save at once keep the fastest lap" {
  _ = tasks.map([5000, 4800, 4900], time => save(lap_in(time)))
  expect load() == lap_in(4800)
}

test "whatever fails while they save, a lap that was saved isn't lost to a slower one" {
  simulate(() => {
    saved = tasks.map([5000, 4800, 4900], time => {
      save(lap_in(time)) catch _ { return none }
      Size.of(time)
    })

    fastest = saved.filter_map(time => time).min() else return
    expect (load() catch _ { return })?.time is some(time) and time <= fastest
  })
}

test "a crash during a save leaves the old best or the new one" {
  save(lap_in(5000))
  simulate(() => sim.with_crashes(() => {
    save(lap_in(4800)) catch _ {}
  }))

  Disk.restart(Sim.below(9))
  expect load() == lap_in(5000) or load() == lap_in(4800)
}

test "a damaged file is refused, and isn't overwritten" {
  valid = json.encode(lap_in(5000))
  damaged = each(
    "",
    "shopping list",
    `{"splits":[],"run_in":18,"time":5000}`,
    valid.replace("5000", "-1"),
    valid.replace("5000", "3999"),
    valid.replace(":800,", ":399,"),
  )
  Fs.files[path] = copy damaged.bytes
  expect load() fails json.Error { .. }
  expect save(lap_in(4800)) fails json.Error { .. }
  expect Fs.files[path] == damaged
}
