// What a runner can still make of the next hurdle, at the present effort and one steady beat.
import ./course { hurdle_count }
import ./hurdling { Takeoff, ideal_distance }
import ./lap { Split, split_before }
import ./legs { Cadence }
import ./runner { Forecast, Runner }

// The milliseconds from each footfall to the next tap, for a runner who holds them steady.
pub type Beat = Int where quickest_beat <= it <= slowest_beat
const quickest_beat = 200
const slowest_beat = 450
const slowest_preferred_beat = 300

// A beat could once only be a multiple of 5 ms. Those are still preferred to the rest, so that the
// beats and rehearsals that worked then stay the same.
fn is_round(beat: Beat) -> Bool { beat % 5 == 0 }

// Every beat, with the round ones first, since one of those usually ends the search.
const search_order = beats_with_round_ones_first()

fn beats_with_round_ones_first() -> List<Beat> {
  var beats = List<Beat>()
  for beat in quickest_beat..=slowest_beat { beats.push(beat) }
  beats.sorted_by(beat => not is_round(beat))
}

// With this many strides to go, a hurdler is committed, and the beat settles.
const committed_strides = 3

// The count includes the strides that have been taken. Returns none if no beat ends clean.
pub fn fewest_clean_strides(athlete: Runner) -> Size? {
  require athlete.splits.size < hurdle_count

  // Some beat really takes off cleanly after exactly that count.
  claim if result is some(count) {
    any beat in 200..=450 { makes_the_call(athlete, beat, count) }
  }

  // No beat does after fewer, or at all if there's no count.
  claim every beat in 200..=450 {
    every taps: Size {
      if recorded_after(athlete, beat, taps) is some(split) and split.clearance == :clean {
        result is some(count) and count <= split.strides
      }
    }
  }

  var fewest: Size? = none
  for beat in quickest_beat..=slowest_beat {
    Forecast { strides, takeoff } = approach(athlete, beat)
    if takeoff.clearance() is :clean { fewest = min(fewest else strides, strides) }
  }

  fewest
}

// The beat that takes off cleanly after exactly `call` strides, or none if no beat does.
pub fn beat_for(athlete: Runner, call: Size) -> Beat? {
  require athlete.splits.size < hurdle_count

  // Holding it really does that.
  claim if result is some(beat) { makes_the_call(athlete, beat, call) }

  // This is only here for the proofs of `beat_given`.
  claim if result is some(beat) { is_recorded_as_called(athlete, beat, call) }

  // If there's none, then no beat does, however long it's held.
  claim if result is none {
    every beat in 200..=450 { never_makes_the_call(athlete, beat, call) }
  }

  // It's a multiple of 5 ms wherever one of those makes the call.
  claim every beat in 200..=450 by 5 {
    if makes_the_call(athlete, beat, call) { result is some(chosen) and chosen % 5 == 0 }
  }

  prove every beat in 200..=450 { search_order.has(beat) }
  var best: (Rank, Beat)? = none
  for at, beat in search_order {
    invariant is_best_of(search_order[..at], athlete, call, best)

    // The rest can't outrank a round beat.
    if not is_round(beat) and best is some((_, chosen)) and is_round(chosen) { break }
    takeoff = takeoff_on_call(athlete, beat, call) else continue
    choice = (rank(beat, takeoff, athlete.legs.cadence), beat)
    if best is not some(other) or choice < other { best = choice }
  }

  (try best).1
}

// Of the beats that make a call, the one with the lowest rank is given, and then the quicker.
type Rank = (Bool, Bool, Int, Int)

fn rank(beat: Beat, takeoff: Takeoff, cadence: Cadence) -> Rank {
  miss = takeoff.distance - ideal_distance(takeoff.speed)
  (not is_round(beat), beat > slowest_preferred_beat, miss.abs(), (beat - cadence).abs())
}

// The takeoff that holding this beat leads to, or none unless that makes the call.
fn takeoff_on_call(athlete: Runner, beat: Beat, call: Size) -> Takeoff? {
  require athlete.splits.size < hurdle_count

  claim (result is not none) == makes_the_call(athlete, beat, call)

  // These are only here for the proofs of `beat_for` and `beat_given`.
  claim if result is not none { is_recorded_as_called(athlete, beat, call) }
  claim if result is none { never_makes_the_call(athlete, beat, call) }

  Forecast { strides, takeoff } = approach(athlete, beat)
  if strides == call and takeoff.clearance() is :clean { takeoff } else { none }
}

// The beat that the runner is given. `settled` is what `settled_after_step` carried over from the
// footfall before. It stays, unless the runner has strayed so far that it would miss the call.
pub fn beat_given(athlete: Runner, call: Size, settled: Beat?) -> Beat? {
  require athlete.splits.size < hurdle_count

  // Settled or not, holding it really makes the call.
  claim if result is some(beat) { makes_the_call(athlete, beat, call) }

  // This is only here for the proofs of `Heat.call` and `rehearse`.
  claim if result is some(beat) { is_recorded_as_called(athlete, beat, call) }

  // A settled beat gives way only if it has to, and then to the one that's worked out afresh.
  claim if settled is some(beat) and makes_the_call(athlete, beat, call) {
    result == beat
  } else {
    result == beat_for(athlete, call)
  }

  if settled is some(beat) and takeoff_on_call(athlete, beat, call) is not none { return beat }
  beat_for(athlete, call)
}

// The beat to carry over the runner's next step, or none if it's to be worked out afresh there.
pub fn settled_after_step(athlete: Runner, call: Size, given: Beat?) -> Beat? {
  is_committed = call - athlete.strides <= committed_strides
  if is_committed and athlete.takeoff() is none { given } else { none }
}

// Taps a copy of the runner over the next hurdle, so that nothing on the way is left out.
fn approach(athlete: Runner, beat: Beat) -> Forecast {
  require athlete.splits.size < hurdle_count

  // The result is the takeoff that holding the beat really comes to.
  claim after_taps(athlete, beat, result.strides - athlete.strides)?.takeoff() == result.takeoff

  // These are only here for the proofs of `fewest_clean_strides` and `takeoff_on_call`.
  claim recorded_after(athlete, beat, result.strides - athlete.strides + 1) is some(split)
    and split.strides == result.strides
    and split.clearance == result.takeoff.clearance()
    and keeps_the_lead(athlete, split) == (split.strides % 2 == 1)
  claim every taps: Size {
    if recorded_after(athlete, beat, taps) is some(split) {
      split.strides == result.strides and split.clearance == result.takeoff.clearance()
    }
  } by {
    to_cross = result.strides - athlete.strides + 1
    more_taps_keep_the_record(athlete, beat, min(taps, to_cross), max(taps, to_cross))
  }

  var ahead = athlete
  loop {
    invariant ahead.splits == athlete.splits and ahead.strides >= athlete.strides
    invariant after_taps(athlete, beat, ahead.strides - athlete.strides) == ahead

    (strides, jump) = (ahead.strides, ahead.takeoff())
    ahead = after_tap(ahead, beat) else panic("a runner with a hurdle to go can take a step")
    if jump is some(takeoff) { return Forecast { strides, takeoff } }
  }
}

// Returns none if the lap is over.
pub fn after_tap(take athlete: Runner, beat: Beat) -> Runner? {
  // The claims above call this too, so they can't tell whether it keeps the beat and the effort.
  claim (result is none) == (old athlete.lap is not none)
  claim if result is some(next) {
    least_time = (next.footfall.at - old athlete.footfall.at).ceil_div(11)
    next.footfall == (old athlete).marks()[0]
      and next.footfall_time == old athlete.footfall_time + max(beat, least_time)
      and next.legs.effort == old athlete.legs.effort
  }

  outcome = athlete.tap(athlete.footfall.foot.other(), athlete.footfall_time + beat)
  if outcome is :stepped { athlete } else { none }
}

spec fn after_taps(athlete: Runner, beat: Beat, taps: Int) -> Runner? {
  if taps <= 0 { athlete } else { after_tap(try after_taps(athlete, beat, taps - 1), beat) }
}

// How the next hurdle has been recorded after this many more taps, or none if it's still ahead.
pub spec fn recorded_after(athlete: Runner, beat: Beat, taps: Int) -> Split? {
  (try after_taps(athlete, beat, taps)).splits.get(athlete.splits.size)
}

// Holding this beat takes off cleanly after exactly `call` strides. The extra tap crosses the
// hurdle.
pub spec fn makes_the_call(athlete: Runner, beat: Beat, call: Size) -> Bool {
  recorded_after(athlete, beat, call - athlete.strides + 1) is some(split)
    and split.clearance == :clean
    and split.strides == call
}

// However long this beat is held, the hurdle isn't recorded as clean after `call` strides.
pub spec fn never_makes_the_call(athlete: Runner, beat: Beat, call: Size) -> Bool {
  every taps: Size {
    if recorded_after(athlete, beat, taps) is some(split) and split.clearance == :clean {
      split.strides != call
    }
  }
}

// What other proofs need to know of a beat that makes the call: the leading leg follows from the
// count, and if the very next tap crosses the hurdle, that is the clean takeoff.
pub spec fn is_recorded_as_called(athlete: Runner, beat: Beat, call: Size) -> Bool {
  recorded_after(athlete, beat, call - athlete.strides + 1) is some(split)
    and keeps_the_lead(athlete, split) == (call % 2 == 1)
    and if recorded_after(athlete, beat, 1) is some(next) {
      next.clearance == :clean and next.strides == call
    }
}

spec fn keeps_the_lead(athlete: Runner, next: Split) -> Bool {
  next.lead == split_before(athlete.splits, athlete.splits.size).lead
}

// This is only here for the proof of `beat_for`. It's what that needs to know of the `best` beat
// that it has found among those that it has `tried`.
spec fn is_best_of(tried: [Beat], athlete: Runner, call: Size, best: (Rank, Beat)?) -> Bool {
  if best is some((order, chosen)) {
    order.0 != is_round(chosen)
      and makes_the_call(athlete, chosen, call)
      and is_recorded_as_called(athlete, chosen, call)
      and every beat in 200..=450 {
        if tried.has(beat) and is_round(beat) and makes_the_call(athlete, beat, call) {
          is_round(chosen)
        }
      }
  } else {
    every beat in 200..=450 {
      if tried.has(beat) {
        never_makes_the_call(athlete, beat, call) and not makes_the_call(athlete, beat, call)
      }
    }
  }
}

// So a runner who taps on a settled beat never sees it give way.
pub proof fn a_tap_on_the_beat_still_makes_the_call(athlete: Runner, beat: Beat, call: Size) {
  require athlete.splits.size < hurdle_count and makes_the_call(athlete, beat, call)

  claim if after_tap(athlete, beat) is some(next) and next.splits.size == athlete.splits.size {
    makes_the_call(next, beat, call)
  }

  if after_tap(athlete, beat) is some(next) and call >= athlete.strides {
    the_first_tap_counts_as_one(athlete, next, beat, call - athlete.strides)
  }
}

// This is only here for the proof above.
proof fn the_first_tap_counts_as_one(athlete: Runner, next: Runner, beat: Beat, taps: Int) {
  require after_tap(athlete, beat) == next and taps >= 0
  decreases taps

  claim after_taps(next, beat, taps) == after_taps(athlete, beat, taps + 1)

  if taps > 0 { the_first_tap_counts_as_one(athlete, next, beat, taps - 1) }
}

// This is only here for the proof of `approach`.
proof fn more_taps_keep_the_record(athlete: Runner, beat: Beat, fewer: Int, more: Int) {
  require fewer <= more
  decreases more - fewer

  claim if after_taps(athlete, beat, more) is not none {
    earlier = recorded_after(athlete, beat, fewer)
    earlier is none or recorded_after(athlete, beat, more) == earlier
  }

  if fewer < more { more_taps_keep_the_record(athlete, beat, fewer, more - 1) }
}
