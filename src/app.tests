// The rules of the beat, as the game applies them to each key.
import ./heat { Call }
import ./helpers/machine
import ./helpers/running { step_after, tap_after }
import ./legs { Effort }
import ./runner { Runner }
import ./steady_beat { Beat, beat_for }

with machine

// For the tests of how a warning is drawn.
pub fn set_warnings(edit game: App, for_best: Str, for_plan: Str = "") {
  game.best = best_file.with_warning(game.best, for_best)
  game.plan = plan_file.with_warning(game.plan, for_plan)
}

// A race whose gun is at time 0.
fn at_the_gun(effort: Effort) -> App {
  run_as_written()
  var game = App.open(1)
  game.plan.set_effort(effort)
  game.start_race(-2400)
  game
}

fn App.heat(self) -> Heat {
  :racing(heat) = @screen else panic("the race is on")
  heat
}

fn App.step(edit self, gap: Size) {
  tap = tap_after(@heat().race.player, gap)
  @tap(tap.foot, tap.time)
}

// Holds the beat as far as the next hurdle, and sees how that's recorded.
fn ends_clean(player: Runner, beat: Beat, count: Size) -> Bool {
  var ahead = copy player
  while ahead.splits.size == player.splits.size { step_after(edit ahead, beat) }
  split = ahead.splits[player.splits.size]
  split.strides == count and split.clearance is :clean
}

// Each way in which the beat can come about.
type Reason = untouched | changed | landed | early | looked_for | settled | gave_way

// The rules of README.md and NOTES.md, from what was shown before a key and what the key did.
fn beat_due(before: Heat, shown: Call, after: Heat, count: Size) -> (Beat?, Reason) {
  (was, player) = (before.race.player, after.race.player)
  fresh = beat_for(player, count)
  if player.splits.size > was.splits.size { return (fresh, :landed) }
  if player.legs.effort != was.legs.effort or count != shown.count { return (fresh, :changed) }
  if player.strides == was.strides { return (shown.beat, :untouched) }
  if count - player.strides >= 3 { return (fresh, :early) }
  beat = shown.beat else return (fresh, :looked_for)
  if ends_clean(player, beat, count) { (beat, :settled) } else { (fresh, :gave_way) }
}

// Mostly taps near the beat, so that there often is one in the last strides.
fn App.press_some_key(edit self, beat: Beat?, edit rng: random.Rng) {
  footfall = @heat().race.player.footfall
  time = @heat().race.player.footfall_time
  match rng.below(40) {
    0 => @push_harder()
    1 => @ease_off()
    2 => @change_call(1)
    3 => @change_call(-1)
    4 => @tap(footfall.foot, time + 100)
    5 => @tap(footfall.foot.other(), time - 1)
    6..=9 => @step(rng.between(1, 700))
    else => @step((beat else 260) + rng.between(-20, 20))
  }
}

// Runs to the last hurdle, and returns the reasons that came up.
fn expect_beats_due(seed: Int, effort: Effort) -> Set<Reason> {
  var game = at_the_gun(effort), rng = random.new(seed), reasons = Set<Reason>()
  while game.heat().call() is some(shown) {
    before = game.heat()
    game.press_some_key(shown.beat, edit rng)
    call = game.heat().call() else break
    (due, reason) = beat_due(before, shown, game.heat(), call.count)
    expect call.beat == due
    if call.beat is some(beat) { expect ends_clean(game.heat().race.player, beat, call.count) }

    reasons.add(reason)
  }

  reasons
}

test "after any key, the beat is the one that's due, and makes the call" (seed: Int) {
  set_time_limit(120s)
  _ = expect_beats_due(seed, each(Effort.all))
}

test "those laps reach every way in which the beat can come about" {
  var reasons = Set<Reason>()
  for seed in 0..10 { reasons.add_all(expect_beats_due(seed, :steady)) }
  expect reasons.size == Reason.all.size
}

// Taps on the beat until there are `to_go` strides to the first hurdle.
fn App.run_up(edit self, to_go: Int) {
  while @heat().call() is some(call) and call.count - @heat().race.player.strides > to_go {
    @step(call.beat else panic("the call can be made"))
  }
}

test "D at easy, and S at the call's limit, leave a settled beat alone" {
  is_easy = each(false, true)
  var game = at_the_gun(if is_easy { :easy } else { :hard })
  if not is_easy {
    for _ in 0..2 { game.change_call(-1) }
  }

  game.run_up(to_go: 1)

  // Working it out afresh would give another.
  call = game.heat().call() else panic("there's a hurdle ahead")
  expect call.beat is not none and call.beat != beat_for(game.heat().race.player, call.count)

  if is_easy { game.ease_off() } else { game.change_call(-1) }
  expect game.heat().call() == call
}
