// One athlete's lap, a tap at a time. Times are in milliseconds since the gun.
import ./course {
  Foot, Footfall, Stride, blocks, hurdle_at, lap_length, longest_stride, shortest_stride,
  stretch_start, top_speed,
}
import ./hurdling { Takeoff }
import ./lap { Lap, Split, is_possible_split, official_time, split_before }
import ./legs { Effort, Legs, longest_flight, quickest_cadence }

// Without the second limit, a masher's tiny strides would all be taken at top speed.
fn least_time_for(distance: Int) -> Size { max(distance.ceil_div(top_speed), quickest_cadence) }

// The clock stops at the line, which is partway through the last stride. Any of `duration` that's
// too long for a stride was spent standing before it, so all of that counts.
fn time_to_line(from: Int, stride: Stride, duration: Size) -> Size {
  proved require from < lap_length <= from + stride

  claim {
    wait = max(duration - 450, 0)
    (result - wait) * stride
      <= (duration - wait) * (lap_length - from)
      < (result - wait + 1) * stride
  }

  claim duration - 450 <= result <= duration
  claim if stride <= 11 * duration { lap_length - from < 11 * (result + 1) }

  flight = min(duration, longest_flight)
  duration - flight + flight * (lap_length - from) / stride
}

pub type Runner {
  pub readonly footfall: Footfall = blocks,
  // When that foot came down, which is a little after its tap if the tap was early.
  pub readonly footfall_time: Size = 0,
  pub readonly legs: Legs = Legs {},
  // Since the last hurdle, or the blocks.
  pub readonly strides: Size = 0,
  pub readonly splits: List<Split> = [],
  pub readonly lap: Lap? = none,
}
  claim @splits.size == @footfall.hurdles
  claim (@lap is not none) == @footfall.is_past_finish()
  claim if @lap is some(finished) { finished.splits == @splits and finished.run_in == @strides }
  // An odd count keeps the leading leg, and an even count swaps it.
  claim every i, split in @splits {
    (split.lead == lead_before(@splits, i)) == (split.strides % 2 == 1)
  }
  claim (@footfall.foot == lead_before(@splits, @splits.size)) == (@strides % 2 == 0)
  // Legs only tire, and a hurdle or a lap that's been recorded stays as it was.
  claim every method {
    @legs.energy <= old @legs.energy
      and @splits.size >= old @splits.size
      and @splits[..old @splits.size] == old @splits
      and (old @lap is none or @lap == old @lap)
  }
  // No foot is planted within 80 cm of the next hurdle, or beyond it.
  claim if @footfall.hurdles < 10 { @footfall.at <= hurdle_at(@footfall.hurdles) - 800 }
  // Nobody gets ahead of a sprinter at 11 m/s, whose lap takes 36.37 s.
  claim @footfall.at <= 11 * @footfall_time
  claim if @lap is some(finished) { finished.time >= 3637 }
  // There's no pause: a lap's time is within 0.45 s of its last footfall, however late that came.
  claim if @lap is some(finished) {
    @footfall_time - 450 <= 10 * finished.time < @footfall_time + 10
  }
  // A lap that was really run is never refused when it's read back. The rest lead up to that.
  claim if @lap is some(finished) { finished.could_be_run() }
  claim every i, split in @splits { is_possible_split(i, split_before(@splits, i), split) }
  claim shortest_stride * @strides <= @stretch_run() <= longest_stride * @strides
  claim @stretch_run() <= top_speed * @stretch_time()
    and quickest_cadence * @strides <= @stretch_time()

// The distance since the last hurdle, or the blocks.
spec fn Runner.stretch_run(self) -> Int { @footfall.at - stretch_start(@footfall.hurdles) }

// The most time that can have passed since then, given that a split is rounded up.
spec fn Runner.stretch_time(self) -> Int {
  @footfall_time - 10 * split_before(@splits, @splits.size).time + 9
}

// The foot that the strides up to this hurdle began from.
spec fn lead_before(splits: [Split], hurdle: Int) -> Foot {
  if 0 < hurdle <= splits.size { splits[hurdle - 1].lead } else { :right }
}

pub type TapResult = stepped | wrong_foot | too_soon | lap_is_over

// How the next hurdle will be reached. `strides` includes those that have been taken.
pub data Forecast { strides: Size, takeoff: Takeoff }

pub fn Runner.new() -> Runner { Runner {} }

pub fn Runner.set_effort(edit self, effort: Effort) {
  claim self == Runner { ..old self, legs: Legs { ..old @legs, effort } }

  @legs.effort = effort
}

// The coming footfalls, at the present stride.
pub fn Runner.marks(self) -> List<Footfall> {
  claim if @lap is none { result.last()?.is_past_finish() == true }
  claim every i in 1..result.size { result[i] == result[i - 1].next(@legs.stride()) }
  claim if @lap is none {
    result.size > 0 and result[0] == @footfall.next(@legs.stride())
  }

  @footfall.marks(@legs.stride())
}

// Assumes the present stride and speed. Returns none after the last hurdle.
pub fn Runner.forecast(self) -> Forecast? {
  claim (result is none) == (@splits.size == 10)

  // The takeoff is from the last footfall that leaves 80 cm, at the present stride and speed.
  claim if result is some(next) {
    to_come = next.strides - @strides
    to_come >= 0
      and next.takeoff.distance == hurdle_at(@splits.size) - @footfall.at - to_come * @legs.stride()
      and 800 <= next.takeoff.distance < 800 + @legs.stride()
      and next.takeoff.speed == @legs.speed()
  }

  // An odd count keeps the leading leg, and an even count swaps it.
  claim if result is some(next) {
    (next.takeoff.lead == lead_before(@splits, @splits.size)) == (next.strides % 2 == 1)
  }

  // On the last footfall it's no longer a guess: it's the count and the takeoff that `tap` records.
  claim if @takeoff() is some(jump) { result == Forecast { strides: @strides, takeoff: jump } }

  stride = @legs.stride()
  var spot = @footfall, strides = @strides
  loop {
    invariant strides >= @strides and spot.hurdles == @footfall.hurdles
    invariant spot.at == @footfall.at + (strides - @strides) * stride

    distance = try spot.distance_to_hurdle()
    if spot.is_takeoff(stride) {
      return Forecast {
        strides,
        takeoff: Takeoff { distance, speed: @legs.speed(), lead: spot.foot.other() },
      }
    }

    spot = spot.next(stride)
    strides += 1
  }
}

// The marks show the forecast: they cross the hurdle after its count, from its takeoff, and land on
// its leading leg.
pub proof fn the_marks_show_the_forecast(runner: Runner) {
  claim if runner.forecast() is some(next) {
    marks = runner.marks()
    to_come = next.strides - runner.strides
    to_come < marks.size
      and marks[to_come].hurdles == runner.splits.size + 1
      and marks[to_come].foot == next.takeoff.lead
      and if to_come > 0 {
        marks[to_come - 1].hurdles == runner.splits.size
          and marks[to_come - 1].at == hurdle_at(runner.splits.size) - next.takeoff.distance
      }
  }
}

// Returns none unless the next step crosses a hurdle.
pub fn Runner.takeoff(self) -> Takeoff? {
  if not @footfall.is_takeoff(@legs.stride()) { return none }
  distance = try @footfall.distance_to_hurdle()
  Takeoff { distance, speed: @legs.speed(), lead: @footfall.foot.other() }
}

// The wait for the first step is a reaction to the gun, so it has no part in the cadence.
fn Runner.step_time_until(self, landing_time: Size) -> Size? {
  require landing_time >= @footfall_time

  // `tap`'s claims call this too, so they can't tell whether it's right.
  claim (result is none) == (@footfall == blocks)
  claim if result is some(step_time) { @footfall_time + step_time == landing_time }

  if @footfall == blocks { none } else { landing_time - @footfall_time }
}

// Brings `foot` down on the first mark. The tap's timing sets the length of the stride after it.
pub fn Runner.tap(edit self, foot: Foot, now: Size) -> TapResult {
  claim (result == :stepped)
    == (old @lap is none and foot != old @footfall.foot and now >= old @footfall_time)
  claim if result != :stepped { self == old self }
  claim if result == :stepped {
    @footfall.foot == foot and @footfall == (old self).marks()[0]
  }

  claim @legs.energy <= old @legs.energy

  // A foot never lands before its tap, and lands late only if the legs can't be that quick.
  claim if result == :stepped {
    (distance, duration) = (@footfall.at - old @footfall.at, @footfall_time - old @footfall_time)
    @footfall_time == now
      or (@footfall_time > now and (duration == 120 or 11 * (duration - 1) < distance))
  }

  // The lap's time is the moment in its last stride when the runner reached the line.
  claim if result == :stepped and @lap is some(finished) {
    to_line =
      time_to_line(old @footfall.at, (old @legs).stride(), @footfall_time - old @footfall_time)
    finished.time == official_time(old @footfall_time + to_line)
  }

  // However the keys are hit, no step is faster than 11 m/s, even over a hurdle.
  claim @footfall.at - old @footfall.at <= 11 * (@footfall_time - old @footfall_time)

  // However long the runner waited, and however tired, a faulty takeoff or the weaker leg leaves
  // them slower than a faultless step at the same moment would have. Nothing else does. The player
  // sets the cadence, so it's the stride that has to be shorter.
  claim if result == :stepped {
    faultless = (old @legs).after_step((old self).step_time_until(@footfall_time))
    if (old self).takeoff() is some(jump) and (jump.clearance() != :clean or foot == :right) {
      @legs.speed() < faultless.speed()
        and @legs.stride() < faultless.stride()
        and @legs.cadence == faultless.cadence
    } else {
      @legs == faultless
    }
  }

  // Nobody lands from a faulty takeoff at full flight.
  claim if result == :stepped and (old self).takeoff() is some(jump) {
    @legs.momentum <= 1000 - jump.loss()
  }

  // A stride is counted once, and a hurdle is recorded with that count and the takeoff's verdict.
  claim if result == :stepped {
    if (old self).takeoff() is some(jump) {
      @strides == 0
        and @splits
          == old @splits + [
            Split {
              time: official_time(@footfall_time),
              strides: old @strides,
              lead: foot,
              clearance: jump.clearance(),
            },
          ]
    } else {
      @strides == old @strides + 1 and @splits == old @splits
    }
  }

  if @lap is not none { return :lap_is_over }
  if foot == @footfall.foot { return :wrong_foot }
  if now < @footfall_time { return :too_soon }

  stride = @legs.stride()
  takeoff = @takeoff()
  landing = @footfall.next(stride)
  landing_time = max(now, @footfall_time + least_time_for(landing.at - @footfall.at))
  step_time = @step_time_until(landing_time)

  if takeoff is some(jump) {
    time = official_time(landing_time)
    @splits.push(Split { time, strides: @strides, lead: jump.lead, clearance: jump.clearance() })
    @strides = 0
  } else {
    @strides += 1
  }

  if landing.is_past_finish() {
    to_line = time_to_line(@footfall.at, stride, landing_time - @footfall_time)

    time = official_time(@footfall_time + to_line)

    // allow(slow-guard): it looks at ten splits, once in a lap.
    finished = Lap { splits: @splits, run_in: @strides, time }
    @lap = finished
  }

  @legs = @legs.after_step(step_time)
  if takeoff is some(jump) { @legs.land_from(jump) }
  (@footfall, @footfall_time) = (landing, landing_time)
  :stepped
}
