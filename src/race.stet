// The player among the rivals: where each one is at a moment, and the order that they finish in.
// Times are in milliseconds since the gun, and are negative before it.
import random
import ./course { Footfall, blocks }
import ./lap { Lap }
import ./rivals { Performance, Rival }
import ./runner { Runner }

// Past the finish, everyone eases off to this stride and cadence.
const coasting_stride = 2000
const coasting_cadence = 300

// Nothing that the player does affects a rival, so their laps are run in advance.
pub data Race { player: Runner, rivals: List<Performance> }

// A runner partway through a step. `progress` is in thousandths.
pub data Pose { from: Footfall, to: Footfall, progress: Int }

// `rival` is none for the player.
pub data Placing { place: Int, rival: Rival?, lap: Lap }

pub fn Race.new(edit rng: random.Rng) -> Race {
  Race { player: Runner.new(), rivals: Rival.all.map(rival => rival.run(edit rng)) }
}

pub fn Pose.at(self) -> Int { @from.at + (@to.at - @from.at) * @progress / 1000 }

fn coasting(last: Footfall, elapsed: Int) -> Pose {
  var from = last
  steps = max(elapsed, 0) / coasting_cadence
  from.at += steps * coasting_stride
  if steps % 2 == 1 { from.foot = from.foot.other() }
  progress = max(elapsed, 0) % coasting_cadence * 1000 / coasting_cadence
  Pose { from, to: from.next(coasting_stride), progress }
}

// The player moves toward the first mark at the present cadence, and waits there for the next tap.
pub fn Race.player_pose(self, now: Int) -> Pose {
  from = @player.footfall
  elapsed = now - @player.footfall_time
  if @player.lap is not none { return coasting(from, elapsed) }

  progress = if from == blocks { 0 } else { elapsed * 1000 / @player.legs.cadence }
  Pose { from, to: from.next(@player.legs.stride()), progress: progress.clamp(0, 1000) }
}

pub fn rival_pose(performance: Performance, now: Int) -> Pose {
  trail = performance.trail
  time = max(now, 0)
  done = trail.partition_point(touchdown => touchdown.time <= time)
  last = trail[done - 1]
  next = trail.get(done) else return coasting(last.footfall, time - last.time)
  progress = (time - last.time) * 1000 / (next.time - last.time)
  Pose { from: last.footfall, to: next.footfall, progress }
}

// The player's place at this moment, or in the results once they've finished.
pub fn Race.place(self, now: Int) -> Int {
  if @player.lap is some(finished) { return @place_for(finished, finished) }
  at = @player_pose(now).at()
  1 + @rivals.count(performance => rival_pose(performance, now).at() > at)
}

// Equal times share a place.
fn Race.place_for(self, players_lap: Lap, placed: Lap) -> Int {
  beaten_by_player = if players_lap.time < placed.time { 1 } else { 0 }
  1 + beaten_by_player + @rivals.count(performance => performance.lap.time < placed.time)
}

// Returns the whole field, fastest first, or none if the player hasn't finished.
pub fn Race.results(self) -> List<Placing>? {
  claim (result is none) == (@player.lap is none)

  // Everyone is listed with their own lap, and a faster lap is always above a slower one.
  claim if result is some(listed) {
    listed.size == @rivals.size + 1
      and listed.any(placing => placing.rival is none and placing.lap == @player.lap)
      and @rivals.all(
        other => listed.any(placing => placing.rival == other.rival and placing.lap == other.lap)
      )
  }

  claim if result is some(listed) {
    every i in 1..listed.size { listed[i - 1].lap.time <= listed[i].lap.time }
  }

  // A place is one more than the number of faster laps.
  claim if result is some(listed) and @player.lap is some(players_lap) {
    every placing in listed {
      placing.place
        == 1
          + @rivals.count(other => other.lap.time < placing.lap.time)
          + Int(players_lap.time < placing.lap.time)
    }
  }

  own = try @player.lap
  var field: List<Placing> = [Placing { place: @place_for(own, own), rival: none, lap: own }]
  for other in @rivals {
    field.push(Placing { place: @place_for(own, other.lap), rival: other.rival, lap: other.lap })
  }

  field.sort_by(placing => placing.lap.time)
  field
}
