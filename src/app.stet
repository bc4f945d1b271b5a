// Which screen is showing, and what the player can do there. The saved files are read and written
// as the screens change, by the rules in best_file and plan_file. The caller gives the time, as
// `now`, in milliseconds on any steady clock.
import random
import ./best_file { KeptBest }
import ./course { Foot }
import ./heat { Heat }
import ./lap { Lap }
import ./plan { Direction, Hurdle }
import ./plan_file { KeptPlan }
import ./race { Placing }

pub type Screen =
  | title
  | planning(chosen: Hurdle)
  | racing(Heat)
  | results(field: List<Placing>, prior_best: Lap?)

pub type App {
  pub readonly screen: Screen = :title,
  pub readonly best: KeptBest,
  pub readonly plan: KeptPlan,
  rng: random.Rng,
}
  // A best is never lost, and only a faster lap replaces it. `start_race` has the one exception.
  claim every method except [start_race] {
    if old @best.lap is some(earlier) {
      @best.lap is some(best) and (best == earlier or best.time < earlier.time)
    }
  }
  // Only a tap or the file can change it, so giving up can't.
  claim every method except [tap, start_race] { @best.lap == old @best.lap }
  claim every method except [tap, start_race, save_best] { @best.saving == old @best.saving }
  // The plan is edited only on its own screen. The exceptions can find a repaired one.
  claim every method except [start_race, show_title, show_plan] {
    @plan.current == old @plan.current or (old @screen is :planning(_) and @screen is :planning(_))
  }
  // It's the same from the gun to the results.
  claim every method except [start_race] {
    if @screen is :racing(_) | :results(_, _) { @plan.current == old @plan.current }
  }

// The game at its title, with whatever is saved.
pub fn App.open(seed: Int) -> App {
  App { best: KeptBest.open(), plan: KeptPlan.open(), rng: random.new(seed) }
}

pub fn App.start_race(edit self, now: Int) {
  // The race is run against this game's own best, or what's on file now.
  claim last best_file.look returned found and @best.follows(old @best, found)
  claim @plan.is_same_or_repaired(old @plan)
  claim @screen is :racing(heat) and heat.prior_best == @best.lap and heat.race.player.lap is none
  claim @screen is :racing(heat)
    and heat.race.player.legs.effort == @plan.current.effort
    and heat.calls == @plan.current.counts

  @best.recheck()
  if @screen is :planning(_) { @plan.save_or_warn() } else { @plan.recheck() }
  @best.save_if_due()

  @screen = :racing(Heat.new(@plan.current, @best.lap, now, edit @rng))
}

pub fn App.save_best(edit self) { @best.save_if_due() }

pub fn App.show_title(edit self) {
  claim @plan.is_same_or_repaired(old @plan)

  if @screen is :planning(_) { @plan.save_or_warn() }
  @screen = :title
}

pub fn App.show_plan(edit self) {
  claim @plan.is_same_or_repaired(old @plan)

  @plan.recheck()
  @screen = :planning(0)
}

// The choice stops at the first hurdle and the last.
pub fn App.choose_hurdle(edit self, direction: Direction) {
  if @screen is :planning(chosen) and Hurdle.of(chosen + direction) is some(next) {
    @screen = :planning(next)
  }
}

pub fn App.change_count(edit self, direction: Direction) {
  if @screen is :planning(chosen) { @plan.change_count(chosen, direction) }
}

// Moves on to the results, if it's time to.
pub fn App.tick(edit self, now: Int) {
  // What it shows are this race's own results, against the best as it stood at the start.
  claim @screen == old @screen
    or (old @screen is :racing(before)
      and before.race.results() is some(listed)
      and @screen == :results(listed, before.prior_best))

  :racing(heat) = @screen else return
  if heat.results_at(now) is some(field) { @screen = :results(field, heat.prior_best) }
}

// A tap before the gun is ignored.
pub fn App.tap(edit self, foot: Foot, now: Int) {
  // A new best is the lap that the player has finished, and a faster lap always becomes the best.
  claim @best.lap == old @best.lap
    or (@screen is :racing(after) and @best.lap is not none and @best.lap == after.race.player.lap)
  claim if @screen is :racing(after) and now >= after.gun and after.race.player.lap is some(own) {
    @best.lap is some(best) and best.time <= own.time
  }

  claim @best.saving == if @best.lap == old @best.lap { old @best.saving } else { :due }

  // The race gets the tap, and nothing else happens to it.
  claim if old @screen is :racing(before) { @screen == :racing(after_tapping(before, foot, now)) }

  if edit @screen is :racing(heat) and now >= heat.gun {
    heat.tap(foot, now - heat.gun)
    if heat.race.player.lap is some(finished) { @best.record(finished) }
  }
}

spec fn after_tapping(before: Heat, foot: Foot, now: Int) -> Heat {
  var after = before
  if now >= before.gun { after.tap(foot, now - before.gun) }
  after
}

pub fn App.change_call(edit self, direction: Direction) {
  claim if old @screen is :racing(before) { @screen == :racing(after_calling(before, direction)) }

  if edit @screen is :racing(heat) { heat.change_call(direction) }
}

spec fn after_calling(before: Heat, direction: Direction) -> Heat {
  var after = before
  after.change_call(direction)
  after
}

pub fn App.push_harder(edit self) {
  if @screen is :planning(_) { @plan.set_effort(@plan.current.effort.harder()) }
  if edit @screen is :racing(heat) { heat.set_effort(heat.race.player.legs.effort.harder()) }
}

pub fn App.ease_off(edit self) {
  if @screen is :planning(_) { @plan.set_effort(@plan.current.effort.easier()) }
  if edit @screen is :racing(heat) { heat.set_effort(heat.race.player.legs.effort.easier()) }
}
