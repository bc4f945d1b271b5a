import ./helpers/running { Rhythm, Spell, hold_beat, step_after }
import ./legs { Effort }

test beat_after {
  0, 0, :steady, 20    => 255
  0, 0, :steady, 19    => 290
  0, 0, :steady, 18    => none
  21, 260, :steady, 13 => 270
  21, 260, :steady, 14 => 235
  21, 260, :hard, 13   => 245
  21, 270, :steady, 13 => none
  21, 270, :steady, 14 => 300
  21, 270, :steady, 15 => 250
}

fn beat_after(taps: Int, beat: Size, effort: Effort, call: Size) -> Beat? {
  var athlete = Runner.new()
  hold_beat(edit athlete, taps, beat)
  athlete.set_effort(effort)
  beat_for(athlete, call)
}

data Attempt { beat: Int, count: Int, miss: Int }

// Every steady beat that takes off cleanly, quickest first.
fn clean_attempts(athlete: Runner) -> List<Attempt> {
  var attempts = List<Attempt>()
  for beat in 200..=450 {
    var ahead = copy athlete, miss = 0
    while ahead.splits.size == athlete.splits.size {
      hurdle = 45_000 + 35_000 * ahead.splits.size
      miss = (hurdle - ahead.footfall.at - 1200 - ahead.legs.speed() / 10).abs()
      step_after(edit ahead, beat)
    }

    split = ahead.splits[athlete.splits.size]
    if split.clearance is :clean { attempts.push(Attempt { beat, count: split.strides, miss }) }
  }

  attempts
}

// Applies the preferences of NOTES.md one after another.
fn preferred(attempts: [Attempt], call: Size, cadence: Int) -> Int? {
  var left = attempts.filter(attempt => attempt.count == call)
  if left.any(attempt => attempt.beat % 5 == 0) { left.retain(attempt => attempt.beat % 5 == 0) }
  if left.any(attempt => attempt.beat <= 300) { left.retain(attempt => attempt.beat <= 300) }

  least_miss = try left.map(attempt => attempt.miss).min()
  left.retain(attempt => attempt.miss == least_miss)

  least_change = try left.map(attempt => (attempt.beat - cadence).abs()).min()
  left.first_where(attempt => (attempt.beat - cadence).abs() == least_change)?.beat
}

fn expect_preferred_beats(athlete: Runner) {
  if athlete.splits.size == 10 { return }
  attempts = clean_attempts(athlete)

  // Each count that can be made, and those beside it, which often can't.
  for call in Set.of(attempts.flat_map(it => [it.count - 1, it.count, it.count + 1]) + [13]) {
    expect beat_for(athlete, call) == preferred(attempts, call, athlete.legs.cadence)
  }
}

test "at every step, the beat for each call is the preferred one of those that make it" {
  set_time_limit(120s)
  for athlete in each(Rhythm.all).steps() { expect_preferred_beats(athlete) }
}

test "the beat is the preferred one after any mix of efforts and beats" (spells: List<Spell>) {
  var athlete = Runner.new()
  for spell in spells {
    athlete.set_effort(spell.effort)
    hold_beat(edit athlete, spell.taps, spell.beat)
    expect_preferred_beats(athlete)
  }
}
