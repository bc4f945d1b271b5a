// The record of a finished lap.
import json { Json }
import ./course { Foot, hurdle_count }
import ./hurdling { Clearance }

// Official times are in hundredths of a second since the gun.
pub type Hundredths = Size

// As in athletics, a time is rounded up.
pub fn official_time(ms: Size) -> Hundredths { ms.ceil_div(10) }

// `time` is when the leading foot came down. `strides` leaves out the one over the hurdle.
pub data Split { time: Hundredths, strides: Size, lead: Foot, clearance: Clearance }

// `run_in` counts the strides from the last hurdle, including the one that crossed the line.
pub data Lap { splits: List<Split>, run_in: Size, time: Hundredths }
  where splits.size == hurdle_count,
    every i in 1..splits.size { splits[i - 1].time <= splits[i].time },
    every split in splits { split.time <= time }

pub Lap is Json { is_saved = true }

// A tie leaves the earlier lap standing.
pub fn personal_best(earlier: Lap?, latest: Lap) -> Lap {
  claim result == latest or result == earlier
  claim result.time <= latest.time
  claim if earlier is some(best) { result == best or result.time < best.time }

  if earlier is some(best) and best.time <= latest.time { best } else { latest }
}

// The time for each stretch of the lap: up to each hurdle, and then the run-in.
pub fn Lap.intervals(self) -> List<Hundredths> {
  claim result.size == hurdle_count + 1
  claim result.sum() == @time

  var intervals = List<Hundredths>(), last = 0
  for split in @splits {
    intervals.push(split.time - last)
    last = split.time
  }

  intervals.push(@time - last)
  intervals
}
