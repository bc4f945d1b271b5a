// The strides that the player means to take to each hurdle, and the legs that follow from them.
import json { Json }
import ./course { Foot, hurdle_count }
import ./lap { Split, split_before }
import ./legs { Effort }

// Hurdles are counted from 0.
pub type Hurdle = Int where 0 <= it < hurdle_count

fn is_within_limits(hurdle: Int, count: Int) -> Bool {
  if hurdle == 0 { 18 <= count <= 26 } else { 12 <= count <= 20 }
}

// A count for each hurdle.
pub type Counts = [Size; hurdle_count]
  where every hurdle, count in it { is_within_limits(hurdle, count) }

// The limits are stated here too, for the message about a file that breaks them. `effort` is what a
// race starts at.
pub data Plan { counts: [Size; hurdle_count], effort: Effort }
  where every hurdle, count in counts { is_within_limits(hurdle, count) },
    "its counts must be 18 to 26 for the first hurdle, and 12 to 20 for the rest"

pub Plan is Json { is_saved = true }

pub const starting_plan = Plan { counts: [20, 13, 13, 13, 13, 13, 14, 14, 15, 15], effort: :steady }

// One more or one fewer.
pub type Direction = Int where it == 1 or it == -1

// A count that's at its limit stays there.
pub fn with_count_changed(counts: Counts, hurdle: Hurdle, direction: Direction) -> Counts {
  claim {
    (fewest, most) = if hurdle == 0 { (18, 26) } else { (12, 20) }
    result[hurdle] == (counts[hurdle] + direction).clamp(fewest, most)
  }

  claim every other, count in result { other == hurdle or count == counts[other] }

  var changed = counts
  count = counts[hurdle] + direction
  if is_within_limits(hurdle, count) { changed[hurdle] = count }
  changed
}

// The leading leg at all ten hurdles, for a runner who has `run` the first of them and keeps to
// `counts` from there.
pub fn leading_legs(counts: Counts, run: [Split]) -> List<Foot> {
  require run.size <= hurdle_count

  claim result.size == hurdle_count
  claim every i, split in run { result[i] == split.lead }

  // An odd count keeps the leading leg, and an even count swaps it.
  claim every i in run.size..hurdle_count {
    (result[i] == if i == 0 { :right } else { result[i - 1] }) == (counts[i] % 2 == 1)
  }

  var leads = run.map(split => split.lead), lead = split_before(run, run.size).lead
  for hurdle in run.size..hurdle_count {
    if counts[hurdle] % 2 == 0 { lead = lead.other() }
    leads.push(lead)
  }

  leads
}
