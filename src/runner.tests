import ./helpers/running { step_after }

// The milliseconds from one tap to the next.
type Interval = Int where 1 <= it <= 1500

fn Runner.step_at(edit self, now: Size) -> TapResult { @tap(@footfall.foot.other(), now) }

// Runs a whole lap, repeating these intervals.
fn lap_at_intervals(intervals: [Interval], effort: Effort = :steady) -> Lap {
  var runner = Runner.new(), now = 0
  runner.set_effort(effort)
  loop {
    for interval in intervals {
      now += interval
      _ = runner.step_at(now)
      if runner.lap is some(finished) { return finished }
    }
  }
}

test "the same foot twice goes nowhere" {
  var runner = Runner.new()
  expect runner.tap(:right, 100) == :wrong_foot
  expect runner.tap(:left, 200) == :stepped
  expect runner.tap(:left, 500) == :wrong_foot
  expect runner.footfall == Footfall { at: 1391, foot: :left, hurdles: 0 }
}

test "of taps that arrive together, one waits for the foot to land and the rest are dropped" {
  var runner = Runner.new()
  expect [runner.step_at(500), runner.step_at(500), runner.step_at(500)]
    == [:stepped, :stepped, :too_soon]
  expect runner.footfall_time > 600
}

test "steady tapping needs more strides as the legs tire" {
  finished = lap_at_intervals([270])
  expect finished.splits[1..4].sum(split => split.strides) + 3
    <= finished.splits[7..].sum(split => split.strides)
  expect 4900 < finished.time < 5200
}

test "mashing the keys is slower than steady tapping" {
  mashed = lap_at_intervals([each(1, 20, 60, 100, 150, 200)], each(Effort.all))
  expect mashed.time > lap_at_intervals([270]).time
}

test "the clock stops at the line, and not where the foot lands" {
  var runner = Runner.new(), before = runner, now = 0
  while runner.lap is none {
    before = runner
    now += 300
    _ = runner.step_at(now)
  }

  share = F64(400_000 - before.footfall.at) / F64(runner.footfall.at - before.footfall.at)
  time = runner.lap?.time else panic("it has finished")
  expect -1.0 <= F64(time * 10 - (now - 300)) - 300.0 * share <= 10.0
  expect runner.step_at(now + 300) == :lap_is_over
}

test "any rhythm finishes, with splits in order and no freak time" (
  first: Interval,
  rest: List<Interval>,
  effort: Effort,
) {
  finished = lap_at_intervals([first] + rest, effort)
  times = finished.splits.map(split => split.time) + [finished.time]
  for i in 1..times.size { expect times[i] > times[i - 1] }
  expect finished.time > 4400
}

test "the forecast is what the marks show" (
  intervals: List<Interval>,
  effort: Effort,
  head_start: u8,
) {
  var runner = Runner.new(), now = 0
  runner.set_effort(effort)
  for interval in List<Interval>.filled(head_start, 270) + intervals {
    now += interval
    _ = runner.step_at(now)
  }

  spots = [runner.footfall] + runner.marks()
  landing = spots.find_where(spot => spot.hurdles > runner.footfall.hurdles) else {
    expect runner.forecast() is none
    return
  }

  expect runner.forecast() == Forecast {
    strides: runner.strides + landing - 1,
    takeoff: Takeoff {
      distance: 45_000 + 35_000 * runner.splits.size - spots[landing - 1].at,
      speed: runner.legs.speed(),
      lead: spots[landing].foot,
    },
  }
}

// A runner who's this far toward the first hurdle after 5 s.
fn runner_at(at: Int, body: Legs) -> Runner {
  Runner { footfall: Footfall { ..blocks, at }, footfall_time: 5000, legs: body, strides: 20 }
}

test "a hit costs speed even if empty legs wait before the jump" {
  // The same legs, 2.1 m and 0.8 m before the first hurdle.
  body = Legs { energy: 0, momentum: 1000 }
  var clean = runner_at(42_900, body), hit = runner_at(44_200, body)
  now = 5000 + each(450, 1400, 1h.ms())
  expect clean.step_at(now) == :stepped and hit.step_at(now) == :stepped
  expect clean.splits[0].clearance == :clean and hit.splits[0].clearance == :hit
  expect hit.legs.speed() * 100 < clean.legs.speed() * 70
}

test "a masher's short stride doesn't shorten the time over a hurdle" {
  var runner = runner_at(43_100, Legs { cadence: 120, momentum: 1000 })
  expect runner.legs.stride() == 1141 and runner.step_at(5001) == :stepped
  expect runner.footfall.at == 46_400 and runner.footfall_time == 5300
}

test "the time over a hurdle never makes a runner who taps at a steady interval lose a tap" {
  var runner = Runner.new(), now = 0
  runner.set_effort(each(Effort.all))
  interval = each(240..=320)
  while runner.lap is none {
    now += interval
    expect runner.step_at(now) == :stepped
  }
}

// Tries each effort and a range of gaps at every step. Of the runners who reach the same 50 cm of
// the track with much the same legs, it follows just the one who's doing best.
fn fastest_lap_found(energy_band: Int, cadence_band: Int) -> Lap {
  var reached = List.filled(810, Map<(Int, Int), Runner>())
  reached[0][(0, 0)] = Runner.new()
  for spot in 0..800 {
    for _, leader in replace(edit reached[spot], Map()) {
      for effort in Effort.all {
        for gap in [1, 250, 275, 300, 450] {
          var runner = leader
          runner.set_effort(effort)
          step_after(edit runner, gap)
          kind = (runner.legs.energy / energy_band, runner.legs.cadence / cadence_band)
          edit best = reached[runner.footfall.at / 500].get_or_insert(kind, runner)
          if runner.handicap() < best.handicap() { best = runner }
        }
      }
    }
  }

  finishers = reached[800..].flat_map(runners => runners.filter_map((_, runner) => runner.lap))
  finishers.min_by(finished => finished.time) else panic("nobody finished")
}

// Roughly how many milliseconds the runner is behind, allowing for what's left in the legs.
fn Runner.handicap(self) -> Int {
  @footfall_time - @footfall.at / 8 - @legs.energy - 2 * @legs.cadence - @legs.momentum
}

test "a search for the best tapping beats the rivals, but not the flat 400 m record of 43.03 s" {
  expect 4400 < fastest_lap_found(1000, 40).time < 4700
}

test "a wait before the last stride counts toward the lap's time" {
  var runner = Runner.new()
  while runner.marks().size > 1 { step_after(edit runner, 262) }

  now = runner.footfall_time + 20_000
  expect runner.step_at(now) == :stepped
  time = runner.lap?.time else panic("it has finished")
  expect now - 450 <= 10 * time <= now
}
