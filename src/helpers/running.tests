// Helpers that tap a runner around the track, without the game's own look-ahead.
//
// A *gap* is the milliseconds from a footfall to the next tap, and a *beat* is a gap that's held.
// An
// *interval* runs from one tap to the next instead. The two differ over a hurdle, where the foot
// lands after its tap, so a beat of 270 ms runs 51.46, and an interval of 270 ms runs 51.65.
import ../course { Foot }
import ../lap { Lap }
import ../legs { Effort }
import ../runner { Runner }

// `time` is in milliseconds since the gun.
pub data Tap { foot: Foot, time: Size }

// The tap with the other foot, `gap` after the runner's last footfall.
pub fn tap_after(runner: Runner, gap: Size) -> Tap {
  Tap { foot: runner.footfall.foot.other(), time: runner.footfall_time + gap }
}

// Makes that tap. It's always a step, unless the lap is over.
pub fn step_after(edit runner: Runner, gap: Size) {
  (tap, was_running) = (tap_after(runner, gap), runner.lap is none)
  expect (runner.tap(tap.foot, tap.time) == :stepped) == was_running
}

pub fn hold_beat(edit runner: Runner, taps: Int, beat: Size) {
  for _ in 0..taps { step_after(edit runner, beat) }
}

pub fn lap_on_beat(beat: Size) -> Lap {
  var runner = Runner.new()
  loop {
    step_after(edit runner, beat)
    if runner.lap is some(finished) { return finished }
  }
}

// Returns each tap of a lap. `gap_before` is given the tap's number, counting from 1.
pub fn taps_after_gaps(gap_before: fn(Int) -> Size) -> List<Tap> {
  var runner = Runner.new(), taps = List<Tap>()
  while runner.lap is none {
    gap = gap_before(taps.size + 1)
    taps.push(tap_after(runner, gap))
    step_after(edit runner, gap)
  }

  taps
}

// Returns `count` taps on alternate feet, starting with the left, wherever the feet have got to.
pub fn taps_at_interval(count: Size, interval: Size) -> List<Tap> {
  List.filled_by(count, i => Tap {
    foot: if i % 2 == 0 { :left } else { :right },
    time: interval * (i + 1),
  })
}

pub table key_for(foot: Foot) -> Str {
  :left  => "f"
  :right => "j"
}

// Part of a generated lap, at one effort and one beat.
pub data Spell { effort: Effort, beat: AnyGap, taps: Taps }
pub type AnyGap = Int where 1 <= it <= 700
pub type Taps = Int where 0 <= it <= 40

// Between them, these give every verdict on both legs, and strides from 0.8 m to 2.5 m.
pub table Rhythm | effort: Effort | gaps: [Int; 3] {
  steady         | :steady        | [270, 270, 270]
  brisk          | :hard          | [250, 255, 260]
  uneven         | :easy          | [200, 380, 290]
  mashing        | :hard          | [1, 1, 1]
  stopping       | :steady        | [120, 120, 1400]
}

// Returns the runner in the blocks, and after each step to the finish.
pub fn Rhythm.steps(self) -> List<Runner> {
  var runner = Runner.new()
  runner.set_effort(@effort)
  var steps: List<Runner> = [runner]
  while runner.lap is none {
    step_after(edit runner, @gaps[steps.size % 3])
    steps.push(runner)
  }

  steps
}

pub fn Rhythm.lap(self) -> Lap {
  @steps().last()?.lap else panic("the steps end at the finish")
}

test "the rhythms reach every verdict on both legs, and both short and long strides" {
  splits = Rhythm.all.flat_map(rhythm => rhythm.lap().splits)
  expect Set.of(splits.map(split => (split.clearance, split.lead))).size == 8

  strides = Rhythm.all.flat_map(rhythm => rhythm.steps().map(runner => runner.legs.stride()))
  expect strides.any(stride => stride < 1000) and strides.any(stride => stride > 2400)
}

// The same taps always run the same lap, so that a saved best stays a fair time to beat.
test time_and_counts {
  :steady   => (5146, [20, 15, 15, 14, 16, 15, 15, 15, 15, 17])
  :brisk    => (4975, [19, 14, 15, 14, 14, 14, 16, 17, 19, 18])
  :uneven   => (5193, [20, 13, 13, 13, 14, 14, 14, 15, 15, 15])
  :mashing  => (5488, [38, 39, 39, 39, 39, 39, 39, 39, 39, 39])
  :stopping => (15_375, [27, 20, 20, 21, 22, 22, 23, 24, 25, 28])
}

fn time_and_counts(rhythm: Rhythm) -> (Int, List<Size>) {
  finished = rhythm.lap()
  (finished.time, finished.splits.map(split => split.strides))
}
