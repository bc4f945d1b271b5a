// Which screen is showing, and what the player can do there. The caller gives the time, as `now`,
// in milliseconds on any steady clock.
import random
import ./best_file { KeptBest }
import ./course { Foot }
import ./lap { Lap }
import ./legs { Effort }
import ./plan { Hurdle, Plan, Step }
import ./plan_file { KeptPlan }
import ./race { Placing, Race }
import ./runner { Runner }
import ./steady_beat {
  Gap, beat_for, beat_given, makes_the_call, recorded_after, settled_after_step,
}

const wait_for_gun = 2400

// How long the runners are watched after the player finishes.
const run_out = 1500

// `gun` is on the caller's clock, and `last_stumble` is the time since the gun of the latest tap
// with the wrong foot. `to_beat` is the personal best as it stood at the start. `calls` is this
// race's own copy of the plan, with the changes that the player has called. `settled_beat` is
// carried over from the footfall before, in the last strides to a hurdle. `call` says what's shown.
pub data Heat {
  race: Race,
  calls: Plan,
  gun: Int,
  to_beat: Lap?,
  last_stumble: Int? = none,
  settled_beat: Gap? = none,
}

// The count and leg for the next hurdle. `beat` is none if no steady beat makes it cleanly.
pub data Call { count: Size, lead: Foot, beat: Gap? }

// Returns none after the last hurdle. This isn't stored, so it can never lag behind the runner.
pub fn Heat.call(self) -> Call? {
  claim (result is none) == (@race.player.splits.size == 10)
  claim if result is some(call) {
    call.count == @calls.counts[@race.player.splits.size]
      and call.beat == beat_given(@race.player, call.count, @settled_beat)
  }

  // There's no beat only if none would make the call.
  claim if result is some(call) and call.beat is none { beat_for(@race.player, call.count) is none }

  // Holding the beat takes off cleanly after exactly the call, on the call's leg.
  claim if result is some(call) and call.beat is some(beat) {
    recorded_after(@race.player, beat, call.count - @race.player.strides + 1) is some(split)
      and split.clearance == :clean
      and split.strides == call.count
      and split.lead == call.lead
  }

  player = @race.player
  hurdle = try Hurdle.of(player.splits.size)
  count = @calls.counts[hurdle]
  beat = beat_given(player, count, @settled_beat)
  Call { count, lead: @calls.leads(player.splits)[hurdle], beat }
}

// The beat that's shown is the one that would be worked out from here.
spec fn Heat.has_fresh_beat(self) -> Bool {
  if @call() is some(call) { call.beat == beat_for(@race.player, call.count) } else { true }
}

fn Heat.tap(edit self, foot: Foot, time: Size) {
  // A tap that's refused leaves the beat alone.
  claim if @race.player == old @race.player { @call() == (old self).call() }

  // A step with three or fewer strides to go keeps the beat, if it lands short of the hurdle and
  // the beat still makes the call. Any other step has it worked out afresh.
  claim if @race.player != old @race.player
      and (old self).call() is some(shown)
      and @call() is some(call) {
    if shown.beat is some(beat)
        and shown.count - old @race.player.strides <= 3
        and @race.player.splits.size == old @race.player.splits.size
        and makes_the_call(@race.player, beat, call.count) {
      call.beat == beat
    } else {
      call.beat == beat_for(@race.player, call.count)
    }
  }

  settled = if @call() is some(call) {
    settled_after_step(@race.player, call.count, call.beat)
  } else {
    none
  }

  match @race.player.tap(foot, time) {
    :stepped => @settled_beat = settled
    :wrong_foot => @last_stumble = time
    :too_soon | :lap_is_over => {}
  }
}

fn Heat.set_effort(edit self, effort: Effort) {
  claim if effort == old @race.player.legs.effort { self == old self } else { @has_fresh_beat() }

  if effort != @race.player.legs.effort { @settled_beat = none }
  @race.player.set_effort(effort)
}

// The milliseconds until the next tap is due on this beat, which are negative once it's late.
pub fn Heat.time_to_tap(self, beat: Gap, since_gun: Int) -> Int {
  @race.player.footfall_time + beat - since_gun
}

pub type Screen =
  | title
  | planning(chosen: Hurdle)
  | racing(Heat)
  | results(field: List<Placing>, to_beat: Lap?)

pub type App {
  pub readonly screen: Screen = :title,
  pub readonly best: KeptBest,
  pub readonly plan: KeptPlan,
  rng: random.Rng,
}
  // A best is never lost, and only a faster lap replaces it. `start_race` has the one exception.
  claim every method except [start_race] {
    if old @best.lap is some(earlier) {
      @best.lap is some(best) and (best == earlier or best.time < earlier.time)
    }
  }
  // Only a tap or the file can change it, so giving up can't.
  claim every method except [tap, start_race] { @best.lap == old @best.lap }
  claim every method except [tap, start_race, save_best] { @best.saving == old @best.saving }
  // The plan is edited only on its own screen. The exceptions can find a repaired one.
  claim every method except [start_race, show_title, show_plan] {
    @plan.current == old @plan.current or (old @screen is :planning(_) and @screen is :planning(_))
  }
  // It's the same from the gun to the results.
  claim every method except [start_race] {
    if @screen is :racing(_) | :results(_, _) { @plan.current == old @plan.current }
  }

// The game at its title, with whatever is saved.
pub fn App.open(seed: Int) -> App {
  App { best: KeptBest.open(), plan: KeptPlan.open(), rng: random.new(seed) }
}

pub fn App.start_race(edit self, now: Int) {
  // The race is run against this game's own best, or what's on file now.
  claim last best_file.look returned found and @best.follows(old @best, found)
  claim @plan.is_same_or_repaired(old @plan)
  claim @screen is :racing(heat) and heat.to_beat == @best.lap and heat.race.player.lap is none
  claim @screen is :racing(heat)
    and heat.race.player.legs.effort == @plan.current.effort
    and heat.calls == @plan.current

  @best.recheck()
  if @screen is :planning(_) { @plan.save_or_warn() } else { @plan.recheck() }
  @best.save_if_due()

  var contest = Race.new(edit @rng)
  contest.player.set_effort(@plan.current.effort)
  @screen = :racing(Heat {
    race: contest,
    calls: @plan.current,
    gun: now + wait_for_gun,
    to_beat: @best.lap,
  })
}

pub fn App.save_best(edit self) { @best.save_if_due() }

pub fn App.show_title(edit self) {
  claim @plan.is_same_or_repaired(old @plan)

  if @screen is :planning(_) { @plan.save_or_warn() }
  @screen = :title
}

pub fn App.show_plan(edit self) {
  claim @plan.is_same_or_repaired(old @plan)

  @plan.recheck()
  @screen = :planning(0)
}

// The choice stops at the first hurdle and the last.
pub fn App.choose_hurdle(edit self, step: Step) {
  if @screen is :planning(chosen) and Hurdle.of(chosen + step) is some(next) {
    @screen = :planning(next)
  }
}

pub fn App.change_count(edit self, step: Step) {
  if @screen is :planning(chosen) { @plan.change_count(chosen, step) }
}

// Moves on to the results, if it's time to.
pub fn App.tick(edit self, now: Int) {
  // What it shows are this race's own results, against the best as it stood at the start.
  claim @screen == old @screen
    or (old @screen is :racing(before)
      and before.race.results() is some(listed)
      and @screen == :results(listed, before.to_beat))

  :racing(heat) = @screen else return
  field = heat.race.results() else return
  if now - heat.gun >= heat.race.player.footfall_time + run_out {
    @screen = :results(field, heat.to_beat)
  }
}

spec fn tapped(athlete: Runner, foot: Foot, time: Size) -> Runner {
  var after = athlete
  _ = after.tap(foot, time)
  after
}

// A tap before the gun is ignored.
pub fn App.tap(edit self, foot: Foot, now: Int) {
  // A new best is the lap that the player has finished, and a faster lap always becomes the best.
  claim @best.lap == old @best.lap
    or (@screen is :racing(after) and @best.lap is not none and @best.lap == after.race.player.lap)
  claim if @screen is :racing(after) and now >= after.gun and after.race.player.lap is some(own) {
    @best.lap is some(best) and best.time <= own.time
  }

  claim @best.saving == if @best.lap == old @best.lap { old @best.saving } else { :due }

  // The runner's step depends on the tap alone, and the calls stay as they were.
  claim if old @screen is :racing(before) and now >= before.gun {
    @screen is :racing(after)
      and after.race.player == tapped(before.race.player, foot, now - before.gun)
      and after.calls == before.calls
  }

  if edit @screen is :racing(heat) and now >= heat.gun {
    heat.tap(foot, now - heat.gun)
    if heat.race.player.lap is some(finished) { @best.record(finished) }
  }
}

pub fn App.change_call(edit self, step: Step) {
  // It moves nobody, and leaves every hurdle but the next as it was.
  claim if old @screen is :racing(before) {
    @screen is :racing(after)
      and after == Heat { ..before, calls: after.calls, settled_beat: after.settled_beat }
      and every i in 0..10 {
        i == before.race.player.splits.size or after.calls.counts[i] == before.calls.counts[i]
      }
  }

  // A new call has its beat worked out afresh. At a limit, nothing changes.
  claim if old @screen is :racing(before) and @screen is :racing(after) {
    if after.calls == before.calls { after == before } else { after.has_fresh_beat() }
  }

  if edit @screen is :racing(heat) and Hurdle.of(heat.race.player.splits.size) is some(next) {
    count = heat.calls.counts[next]
    heat.calls.change_count(next, step)
    if heat.calls.counts[next] != count { heat.settled_beat = none }
  }
}

pub fn App.push_harder(edit self) {
  if @screen is :planning(_) { @plan.set_effort(@plan.current.effort.harder()) }
  if edit @screen is :racing(heat) { heat.set_effort(heat.race.player.legs.effort.harder()) }
}

pub fn App.ease_off(edit self) {
  if @screen is :planning(_) { @plan.set_effort(@plan.current.effort.easier()) }
  if edit @screen is :racing(heat) { heat.set_effort(heat.race.player.legs.effort.easier()) }
}
