// The other runners. Each has a stride plan, and taps it out through a Runner as the player does.
import random
import ./course { Footfall, nearest_takeoff }
import ./hurdling { ideal_distance }
import ./lap { Lap }
import ./legs { Effort }
import ./runner { Runner }

// `plan` is the strides to each hurdle. `quickest_aim` is the quickest beat that the rival aims
// for, and `jitter` is the most that a tap strays from its aim. Both are in milliseconds.
pub table Rival | title: Str  | effort: Effort | quickest_aim: Int | jitter: Int | plan: [Int; 10] {
  okafor        | "Okafor"    | :steady        | 250               | 45          | [20, 13, 13, 13, 13, 13, 14, 14, 15, 15]
  lindqvist     | "Lindqvist" | :hard          | 265               | 70          | [19, 13, 13, 13, 13, 13, 13, 14, 15, 15]
  baptiste      | "Baptiste"  | :easy          | 280               | 90          | [20, 13, 13, 13, 14, 14, 14, 14, 15, 15]
}

const slowest_aim = 320

// A rival adds a stride to the plan if that takes off this many millimeters nearer the ideal spot.
const reluctance_to_add = 500

pub data Touchdown { time: Size, footfall: Footfall }

// `trail` begins in the blocks, and ends past the finish.
pub data Performance { rival: Rival, trail: List<Touchdown>, lap: Lap } where trail.size > 0

// How far from the ideal takeoff the runner would be after these strides, at a steady beat.
fn miss_after(athlete: Runner, distance: Int, strides: Int, beat: Size) -> Int {
  var body = athlete.legs, remaining = distance
  for _ in 0..strides {
    remaining -= body.stride()
    body = body.after_step(beat)
  }

  (remaining - ideal_distance(body.speed())).abs()
}

// The beat that the rival means to tap on, from this footfall.
fn Rival.aim(self, athlete: Runner) -> Int {
  distance = athlete.footfall.distance_to_hurdle() else return @quickest_aim
  planned = @plan[athlete.splits.size] - athlete.strides

  // A tap only changes the strides after its own, so it's too late to steer the last one.
  var best_beat = Int(athlete.legs.cadence), best_score = Int.max_value()
  if distance < 2 * athlete.legs.stride() + nearest_takeoff { return best_beat }

  for strides in max(planned, 2)..=max(planned, 2) + 2 {
    for beat in @quickest_aim..=slowest_aim by 5 {
      score = miss_after(athlete, distance, strides, beat) + reluctance_to_add * (strides - planned)
      if score < best_score { (best_beat, best_score) = (beat, score) }
    }
  }

  best_beat
}

pub fn Rival.run(self, edit rng: random.Rng) -> Performance {
  claim result.rival == self and result.lap.could_be_run()

  var athlete = Runner.new()
  var trail: List<Touchdown> = [Touchdown { time: 0, footfall: athlete.footfall }]
  athlete.set_effort(@effort)
  loop {
    gap = @aim(athlete) + rng.between(-@jitter, @jitter)
    _ = athlete.tap(athlete.footfall.foot.other(), athlete.footfall_time + gap)
    trail.push(Touchdown { time: athlete.footfall_time, footfall: athlete.footfall })
    if athlete.lap is some(finished) { return Performance { rival: self, trail, lap: finished } }
  }
}
