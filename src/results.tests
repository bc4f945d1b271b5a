import random
import ./helpers/running { Rhythm }
import ./helpers/screen_checks { blank_stage, cells_in, in_seconds, verdict_color, words_in }
import ./plan { starting_plan }
import ./race { Race }

fn field_with(rhythm: Rhythm) -> List<Placing> {
  var rng = random.new(1), contest = Race.new(edit rng)
  contest.player = rhythm.steps().last() else panic("there are steps")
  contest.results() else panic("the player has finished")
}

fn results_for(field: [Placing], prior_best: Lap?) -> Frame {
  var frame = blank_stage()
  draw(edit frame, field, prior_best, starting_plan)
  frame
}

// What a lap's column should say at a hurdle, as in "3.71 13Rc".
fn entry(finished: Lap, hurdle: Size) -> Text {
  split = finished.splits[hurdle]
  since = if hurdle == 0 { 0 } else { finished.splits[hurdle - 1].time }
  leg = if split.lead is :left { "L" } else { "R" }
  fault = match split.clearance {
    :clean => ""
    :close => "c"
    :stretched => "s"
    :hit => "X"
  }

  "{in_seconds(split.time - since)} {split.strides}{leg}{fault}"
}

test "every time, count, leg and fault in the table is the one that was run" {
  rhythm = each(Rhythm.all)
  (field, own) = (field_with(rhythm), rhythm.lap())
  best = Rhythm.uneven.lap()
  frame = results_for(field, best)
  laps = field.map(placing => placing.lap) + [best]

  headings = field.map(placing => "{placing.place} {placing.rival?.title else "YOU"}")
  expect words_in(frame.text(), 4).starts_with(headings.join(" "))
  for hurdle in 0..10 {
    entries = laps.map(finished => entry(finished, hurdle))
    count = starting_plan.counts[hurdle]
    mark = if own.splits[hurdle].strides == count { "" } else { "*" }
    expect words_in(frame.text(), 6 + hurdle) == "{hurdle + 1} {count}{mark} {entries.join(" ")}"

    cells = cells_in(frame, 6 + hurdle)
    for position, finished in laps {
      expect cells[20 + 14 * position].style.color
        == verdict_color(finished.splits[hurdle].clearance)
    }
  }

  run_ins = laps.map(finished => {
    "{in_seconds(finished.time - finished.splits[9].time)} {finished.run_in}"
  })

  expect words_in(frame.text(), 16) == "Run-in {run_ins.join(" ")}"
  expect words_in(frame.text(), 17)
    == "Finish {laps.map(finished => in_seconds(finished.time)).join(" ")}"
}

test "the headline has the player's place and time, and the margin to the best" {
  finished = Rhythm.steady.lap()
  (place, headline) =
    each((1, "You win"), (2, "You finish 2nd"), (3, "You finish 3rd"), (4, "You finish 4th"))
  (ahead, verdict) = each(
    (1, "A new personal best! -0.01"),
    (0, "Against your best: +0.00"),
    (-123, "Against your best: +1.23"),
  )
  best = Lap { ..finished, time: finished.time + ahead }
  frame = results_for([Placing { place, rival: none, lap: finished }], best)
  expect words_in(frame.text(), 1) == "{headline} in {in_seconds(finished.time)}"
  expect words_in(frame.text(), 2) == verdict
}
