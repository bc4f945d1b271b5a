// What a runner can still make of the next hurdle, at the present effort and one steady beat.
import ./course { hurdle_count }
import ./lap { Split }
import ./runner { Runner }

// A steady beat's milliseconds from each footfall to the next tap.
type Gap = Int where quickest_gap <= it <= slowest_gap
const quickest_gap = 200
const slowest_gap = 450
const gap_step = 5

// The count includes the strides that have been taken. Returns none if no beat ends clean.
pub fn fewest_clean_strides(athlete: Runner) -> Size? {
  require athlete.splits.size < hurdle_count

  // Some beat really takes off cleanly after exactly that count. The extra tap crosses the hurdle.
  claim if result is some(count) {
    any gap in 200..=450 by 5 {
      recorded_after(athlete, gap, count - athlete.strides + 1) is some(split)
        and split.clearance == :clean
        and split.strides == count
    }
  }

  // No beat does after fewer, or at all if there's no count.
  claim every gap in 200..=450 by 5 {
    every taps: Size {
      if recorded_after(athlete, gap, taps) is some(split) and split.clearance == :clean {
        result is some(count) and count <= split.strides
      }
    }
  }

  var fewest: Size? = none
  for gap in quickest_gap..=slowest_gap by gap_step {
    split = next_split(athlete, gap)
    if split.clearance is :clean { fewest = min(fewest else split.strides, split.strides) }
  }

  fewest
}

// Taps a copy of the runner over the next hurdle, so that nothing on the way is left out.
fn next_split(athlete: Runner, gap: Gap) -> Split {
  require athlete.splits.size < hurdle_count

  claim recorded_after(athlete, gap, result.strides - athlete.strides + 1) == result
  claim every taps: Size {
    if recorded_after(athlete, gap, taps) is some(split) { split == result }
  } by {
    to_cross = result.strides - athlete.strides + 1
    more_taps_keep_the_record(athlete, gap, min(taps, to_cross), max(taps, to_cross))
  }

  var ahead = athlete
  loop {
    invariant ahead.splits.size == athlete.splits.size and ahead.strides >= athlete.strides
    invariant after_taps(athlete, gap, ahead.strides - athlete.strides) == ahead

    ahead = after_tap(ahead, gap) else panic("a runner with a hurdle to go can take a step")
    if ahead.splits.get(athlete.splits.size) is some(split) { return split }
  }
}

// Returns none if the lap is over.
fn after_tap(take athlete: Runner, gap: Gap) -> Runner? {
  // The claims above call this too, so they can't tell whether it keeps the beat and the effort.
  claim (result is none) == (old athlete.lap is not none)
  claim if result is some(next) {
    least_time = (next.footfall.at - old athlete.footfall.at).ceil_div(11)
    next.footfall == (old athlete).marks()[0]
      and next.footfall_time == old athlete.footfall_time + max(gap, least_time)
      and next.legs.effort == old athlete.legs.effort
  }

  outcome = athlete.tap(athlete.footfall.foot.other(), athlete.footfall_time + gap)
  if outcome is :stepped { athlete } else { none }
}

spec fn after_taps(athlete: Runner, gap: Gap, taps: Int) -> Runner? {
  if taps <= 0 { athlete } else { after_tap(try after_taps(athlete, gap, taps - 1), gap) }
}

// How the next hurdle has been recorded after this many more taps, or none if it's still ahead.
spec fn recorded_after(athlete: Runner, gap: Gap, taps: Int) -> Split? {
  (try after_taps(athlete, gap, taps)).splits.get(athlete.splits.size)
}

proof fn more_taps_keep_the_record(athlete: Runner, gap: Gap, fewer: Int, more: Int) {
  require fewer <= more
  decreases more - fewer

  claim if after_taps(athlete, gap, more) is not none {
    earlier = recorded_after(athlete, gap, fewer)
    earlier is none or recorded_after(athlete, gap, more) == earlier
  }

  if fewer < more { more_taps_keep_the_record(athlete, gap, fewer, more - 1) }
}
