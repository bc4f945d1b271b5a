// The race in progress: its runners, the player's call for the next hurdle, and the beat that makes
// it. Times are in milliseconds. `now` and `gun` are on the caller's clock, and the rest are since
// the gun.
import random
import ./course { Foot }
import ./lap { Lap }
import ./legs { Effort }
import ./plan { Counts, Direction, Hurdle, Plan, leading_legs, with_count_changed }
import ./race { Placing, Race }
import ./runner { Runner }
import ./steady_beat {
  Beat, beat_for, beat_given, makes_the_call, recorded_after, settled_after_step,
}

const wait_for_gun = 2400

// How long the runners are watched after the player finishes.
const run_out = 1500

pub type Heat {
  pub readonly race: Race,
  // The plan's counts, with the changes that the player has called in this race.
  pub readonly calls: Counts,
  pub readonly gun: Int,
  // The personal best as it stood at the start.
  pub readonly prior_best: Lap?,
  // The time of the latest tap with the wrong foot.
  pub readonly last_stumble: Int? = none,
  // Carried over from the footfall before, in the last strides to a hurdle. `call` says what's
  // shown.
  pub readonly settled_beat: Beat? = none,
}

// Calls the runners to their marks.
pub fn Heat.new(planned: Plan, take prior_best: Lap?, now: Int, edit rng: random.Rng) -> Heat {
  var contest = Race.new(edit rng)
  contest.player.set_effort(planned.effort)
  Heat { race: contest, calls: planned.counts, gun: now + wait_for_gun, prior_best }
}

// The count and leg for the next hurdle. `beat` is none if no steady beat makes it cleanly.
pub data Call { count: Size, lead: Foot, beat: Beat? }

// Returns none after the last hurdle. This isn't stored, so it can never lag behind the runner.
pub fn Heat.call(self) -> Call? {
  claim (result is none) == (@race.player.splits.size == 10)
  claim if result is some(call) {
    call.count == @calls[@race.player.splits.size]
      and call.beat == beat_given(@race.player, call.count, @settled_beat)
  }

  // There's no beat only if none would make the call.
  claim if result is some(call) and call.beat is none { beat_for(@race.player, call.count) is none }

  // Holding the beat takes off cleanly after exactly the call, on the call's leg.
  claim if result is some(call) and call.beat is some(beat) {
    makes_the_call(@race.player, beat, call.count)
      and recorded_after(@race.player, beat, call.count - @race.player.strides + 1)?.lead
        == call.lead
  }

  player = @race.player
  hurdle = try Hurdle.of(player.splits.size)
  count = @calls[hurdle]
  beat = beat_given(player, count, @settled_beat)
  Call { count, lead: leading_legs(@calls, player.splits)[hurdle], beat }
}

// The beat that's shown is the one that would be worked out from here.
spec fn Heat.has_fresh_beat(self) -> Bool {
  if @call() is some(call) { call.beat == beat_for(@race.player, call.count) } else { true }
}

spec fn tapped(athlete: Runner, foot: Foot, time: Size) -> Runner {
  var after = athlete
  _ = after.tap(foot, time)
  after
}

pub fn Heat.tap(edit self, foot: Foot, time: Size) {
  // The runner's step depends on the tap alone, and the calls stay as they were.
  claim @race.player == tapped(old @race.player, foot, time) and @calls == old @calls

  // A tap that's refused leaves the beat alone.
  claim if @race.player == old @race.player { @call() == (old self).call() }

  // A step with three or fewer strides to go keeps the beat, if it lands short of the hurdle and
  // the beat still makes the call. Any other step has it worked out afresh.
  claim if @race.player != old @race.player
      and (old self).call() is some(shown)
      and @call() is some(call) {
    if shown.beat is some(beat)
        and shown.count - old @race.player.strides <= 3
        and @race.player.splits.size == old @race.player.splits.size
        and makes_the_call(@race.player, beat, call.count) {
      call.beat == beat
    } else {
      call.beat == beat_for(@race.player, call.count)
    }
  }

  settled = if @call() is some(call) {
    settled_after_step(@race.player, call.count, call.beat)
  } else {
    none
  }

  match @race.player.tap(foot, time) {
    :stepped => @settled_beat = settled
    :wrong_foot => @last_stumble = time
    :too_soon | :lap_is_over => {}
  }
}

pub fn Heat.set_effort(edit self, effort: Effort) {
  claim if effort == old @race.player.legs.effort { self == old self } else { @has_fresh_beat() }

  if effort != @race.player.legs.effort { @settled_beat = none }
  @race.player.set_effort(effort)
}

// Changes the count for the next hurdle, if there is one.
pub fn Heat.change_call(edit self, direction: Direction) {
  // It moves nobody, and leaves every hurdle but the next as it was.
  claim self == Heat { ..old self, calls: @calls, settled_beat: @settled_beat }
  claim every i in 0..10 { i == @race.player.splits.size or @calls[i] == old @calls[i] }

  // A new call has its beat worked out afresh. At a limit, nothing changes.
  claim if @calls == old @calls { self == old self } else { @has_fresh_beat() }

  next = Hurdle.of(@race.player.splits.size) else return
  changed = with_count_changed(@calls, next, direction)
  if changed != @calls { (@calls, @settled_beat) = (changed, none) }
}

// The milliseconds until the next tap is due on this beat, which are negative once it's late.
pub fn Heat.time_to_tap(self, beat: Beat, since_gun: Int) -> Int {
  @race.player.footfall_time + beat - since_gun
}

// Returns none until the player has finished, and the runners have been watched past the line.
pub fn Heat.results_at(self, now: Int) -> List<Placing>? {
  field = try @race.results()
  if now - @gun >= @race.player.footfall_time + run_out { field } else { none }
}
