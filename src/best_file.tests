import io
import sim
import system { FakeDisk, FakeEnv, FakeLog }
import tasks
import ./lap { Split }
import ./state_folder { Damaged }

const path = "/state/thirteen-strides/best.json"

with Env = FakeEnv { vars: Map.of_pairs([("XDG_STATE_HOME", "/state")]), arguments: [] },
  Fs, Disk, FileInfo, FileControl = FakeDisk.new(),
  Log = FakeLog.new()

// For the tests of how a warning is drawn.
pub fn with_warning(best: KeptBest, warning: Str) -> KeptBest { KeptBest { ..best, warning } }

fn lap_in(time: Size) -> Lap {
  splits = List.filled_by(10, i => Split {
    time: 400 * (i + 1) + 100,
    strides: if i == 0 { 20 } else { 13 },
    lead: :left,
    clearance: :clean,
  })

  Lap { splits, run_in: 18, time }
}

test "the fastest lap that was saved is the one that's loaded" {
  expect load() is none
  for time in [5000, 4800, 4900] { save(lap_in(time)) }
  expect load() == lap_in(4800)
}

test "copies of the game that save at once keep the fastest lap" {
  _ = tasks.map([5000, 4800, 4900], time => save(lap_in(time)))
  expect load() == lap_in(4800)
}

test "whatever fails while they save, a lap that was saved isn't lost to a slower one" {
  saved = simulate(() => tasks.map([5000, 4800, 4900], time => {
    save(lap_in(time)) catch _ { return none }
    Size.of(time)
  }))

  // The faults are over, so the file has to be readable, even if no save succeeded.
  best = load()
  fastest = saved.filter_map(time => time).min() else return
  expect best?.time is some(time) and time <= fastest
}

test "a crash during a save leaves the old best or the new one" {
  save(lap_in(5000))
  simulate(() => sim.with_crashes(() => {
    save(lap_in(4800)) catch _ {}
  }))

  Disk.restart(Sim.below(9))
  expect load() == lap_in(5000) or load() == lap_in(4800)
}

test "a damaged file is refused, and isn't overwritten" {
  valid = json.encode(lap_in(5000))
  damaged = each(
    "",
    "shopping list",
    `{"splits":[],"run_in":18,"time":5000}`,
    valid.replace("5000", "-1"),
    valid.replace("5000", "4099"),
    valid.replace(":900,", ":499,"),
  )
  Fs.files[path] = copy damaged.bytes
  expect load() fails Damaged { damage: :malformed(_), .. }
  expect save(lap_in(4800)) fails Damaged { damage: :malformed(_), .. }
  expect Fs.files[path] == damaged
}

// A lap with the same stride count and leg at every hurdle, and even splits.
fn uniform_lap(strides: Size, time: Size) -> Lap {
  splits = List.filled_by(10, i => Split {
    time: time * (i + 1) / 11,
    strides,
    lead: :left,
    clearance: :clean,
  })

  Lap { splits, run_in: strides, time }
}

test "a lap that nobody could have run is refused, and isn't overwritten" {
  impossible = json.encode(each(uniform_lap(0, 0), uniform_lap(14, 5000)))
  Fs.files[path] = copy impossible.bytes
  expect load() fails Damaged { damage: :impossible_lap, .. }
  expect save(lap_in(4800)) fails Damaged { damage: :impossible_lap, .. }
  expect Fs.files[path] == impossible
}

// The fastest lap that a search found before the step over a hurdle had its own least time.
const first_version_best = """
  \{"splits":[
    \{"time":542,"strides":18,"lead":"left","clearance":"clean"},
    \{"time":908,"strides":13,"lead":"left","clearance":"clean"},
    \{"time":1282,"strides":13,"lead":"left","clearance":"clean"},
    \{"time":1658,"strides":13,"lead":"left","clearance":"clean"},
    \{"time":2043,"strides":13,"lead":"left","clearance":"clean"},
    \{"time":2434,"strides":13,"lead":"left","clearance":"clean"},
    \{"time":2832,"strides":13,"lead":"left","clearance":"clean"},
    \{"time":3239,"strides":13,"lead":"left","clearance":"clean"},
    \{"time":3643,"strides":13,"lead":"left","clearance":"stretched"},
    \{"time":4098,"strides":15,"lead":"left","clearance":"clean"}
  ],"run_in":22,"time":4565}
  """

test "a best that the first version saved still loads" {
  Fs.files[path] = copy first_version_best.bytes
  expect load()?.time == 4565
}

test "the best is read and saved under XDG_STATE_HOME only if that's absolute" {
  start = each("", "/", "./", "../", "~/", " /")
  value = start + each("", "state", "state/", "my/state")
  Env.vars = Map.of_pairs([("HOME", "/home/ann"), ("XDG_STATE_HOME", value)])

  // Each place has a best already, and the one that's to be ignored has the faster.
  named = system.any_path(if value.is_empty() { "." } else { value })
  home: Path = "/home/ann/.local/state"
  (used, ignored) = if start == "/" { (named, home) } else { (home, named) }
  for (place, time) in [(used, 5000), (ignored, 4900)] {
    io.make_private_folders("{place}/thirteen-strides")
    io.save("{place}/thirteen-strides/best.json", json.encode(lap_in(time)))
  }

  expect load() == lap_in(5000)
  save(lap_in(4800))
  expect io.read_text("{used}/thirteen-strides/best.json") == json.encode(lap_in(4800))
  expect io.read_text("{ignored}/thirteen-strides/best.json") == json.encode(lap_in(4900))
}
