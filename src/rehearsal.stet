// The lap of a runner who keeps the plan's effort, and taps exactly on each beat that's given.
import ./plan { Hurdle, Plan }
import ./runner { Runner }
import ./steady_beat { Beat, after_tap, beat_for, beat_given, settled_after_step }

const run_in_beat = 250

// Returns the runner at the finish, or else where the next hurdle has no beat.
pub fn rehearse(planned: Plan) -> Runner {
  // Each hurdle that it reaches is taken cleanly, after the planned count, at the planned effort.
  claim every i, split in result.splits {
    split.strides == planned.counts[i] and split.clearance == :clean
  }

  claim result.legs.effort == planned.effort

  // It gives up only if no beat makes the next count.
  claim if result.lap is none {
    result.splits.size < 10 and beat_for(result, planned.counts[result.splits.size]) is none
  }

  var athlete = Runner.new(), settled: Beat? = none
  athlete.set_effort(planned.effort)
  while athlete.lap is none {
    invariant athlete.legs.effort == planned.effort
    invariant every i, split in athlete.splits {
      split.strides == planned.counts[i] and split.clearance == :clean
    }

    beat = if Hurdle.of(athlete.splits.size) is some(next) {
      given = beat_given(athlete, planned.counts[next], settled) else break
      settled = settled_after_step(athlete, planned.counts[next], given)
      given
    } else {
      run_in_beat
    }

    athlete = after_tap(athlete, beat) else panic("a runner who hasn't finished can take a step")
  }

  athlete
}
