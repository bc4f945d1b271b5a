// The record of a finished lap.
import json { Json }
import ./course {
  Foot, blocks, hurdle_at, hurdle_count, lap_length, longest_stride, nearest_takeoff,
  shortest_stride, stretch_start, top_speed,
}
import ./hurdling { Clearance }
import ./legs { quickest_cadence }

// Official times are in hundredths of a second since the gun.
pub type Hundredths = Size

// As in athletics, a time is rounded up.
pub fn official_time(ms: Size) -> Hundredths {
  claim ms <= 10 * result < ms + 10

  ms.ceil_div(10)
}

// `time` is when the leading foot came down. `strides` leaves out the one over the hurdle.
pub data Split { time: Hundredths, strides: Size, lead: Foot, clearance: Clearance }

// `run_in` counts the strides from the last hurdle, including the one that crossed the line.
pub data Lap { splits: List<Split>, run_in: Size, time: Hundredths }
  where splits.size == hurdle_count,
    every i in 1..splits.size { splits[i - 1].time <= splits[i].time },
    every split in splits { split.time <= time }

pub Lap is Json { is_saved = true }

// False for a lap that breaks the rules of running, such as one from a file that was edited. The
// limits are wide, so that they pass every real lap, including those that earlier versions saved.
pub fn Lap.could_be_run(self) -> Bool {
  run_in_length = lap_length - stretch_start(hurdle_count)
  run_in_time = @time - @splits[hurdle_count - 1].time

  // The last stride is cut short by the line, as the one before a hurdle is by the jump.
  @time >= (lap_length / top_speed).ceil_div(10)
    and is_possible_stretch(run_in_length, @run_in - 1, run_in_time)
    and every i, split in @splits { is_possible_split(i, split_before(@splits, i), split) }
}

pub proof fn a_possible_lap_keeps_the_rules(lap: Lap) {
  require lap.could_be_run()

  claim lap.time >= 3637
  claim lap.splits[0].strides >= 14
    and (lap.splits[0].lead == :left) == (lap.splits[0].strides % 2 == 0)
  claim every i in 1..10 {
    (before, split) = (lap.splits[i - 1], lap.splits[i])
    split.strides >= 10
      and split.time - before.time >= 298
      and (split.lead == before.lead) == (split.strides % 2 == 1)
  }
}

// The blocks stand in for a hurdle before the first.
pub fn split_before(splits: [Split], hurdle: Size) -> Split {
  require hurdle <= splits.size

  if hurdle > 0 { return splits[hurdle - 1] }
  Split { time: 0, strides: 0, lead: blocks.foot, clearance: :clean }
}

pub fn is_possible_split(hurdle: Size, before: Split, split: Split) -> Bool {
  require hurdle < hurdle_count

  room = hurdle_at(hurdle) - nearest_takeoff - stretch_start(hurdle)
  (split.lead == before.lead) == (split.strides % 2 == 1)
    and is_possible_stretch(room, split.strides, split.time - before.time)
}

// Whether this many strides fit in `room`, with none left for another, in `time` hundredths.
fn is_possible_stretch(room: Int, strides: Int, time: Int) -> Bool {
  // Each end of the stretch was rounded.
  most_ms = 10 * (time + 1)
  room / longest_stride <= strides <= room / shortest_stride
    and most_ms >= room / top_speed
    and most_ms >= quickest_cadence * strides
}

// A tie leaves the earlier lap standing.
pub fn personal_best(earlier: Lap?, latest: Lap) -> Lap {
  claim result == latest or result == earlier
  claim result.time <= latest.time
  claim if earlier is some(best) { result == best or result.time < best.time }

  if earlier is some(best) and best.time <= latest.time { best } else { latest }
}

// The time for each stretch of the lap: up to each hurdle, and then the run-in.
pub fn Lap.stretch_times(self) -> List<Hundredths> {
  claim result.size == hurdle_count + 1
  claim result.sum() == @time
  claim result[0] == @splits[0].time and result[10] == @time - @splits[9].time
  claim every i in 1..10 { result[i] == @splits[i].time - @splits[i - 1].time }

  var times = List<Hundredths>(), last = 0
  for split in @splits {
    times.push(split.time - last)
    last = split.time
  }

  times.push(@time - last)
  times
}
