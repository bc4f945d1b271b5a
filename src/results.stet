// The screen after a race: a column for each lap, with a row for each hurdle.
import extra/tui { Color, Frame, Run }
import ./course { hurdle_count }
import ./hurdling { Clearance }
import ./lap { Lap, personal_best }
import ./paint {
  amber, badge, bold, centered, clearance_color, foot_color, foot_letter, gray, green, margin,
  ordinal, seconds, span, vest_color, write,
}
import ./plan { Plan }
import ./race { Placing }

const plan_column = 8
const label_columns = 11
const lap_columns = 14
const heading_row = 4
const first_split_row = heading_row + 2
const run_in_row = first_split_row + hurdle_count

table fault_sign(clearance: Clearance) -> Str {
  :clean     => ""
  :close     => "c"
  :stretched => "s"
  :hit       => "X"
}

pub fn draw(edit frame: Frame, field: [Placing], prior_best: Lap?, planned: Plan) {
  own = field.first_where(placing => placing.rival is none) else panic("the player ran")
  headline = if own.place == 1 { "You win" } else { "You finish {ordinal(own.place)}" }
  centered(edit frame, 1, [bold("{headline} in {seconds(own.lap.time)}", amber)])
  is_record = personal_best(prior_best, own.lap) != prior_best
  var verdict: List<Run> = [
    if is_record { bold("A new personal best!", green) } else { span("Against your best:", gray) },
  ]
  if prior_best is some(best) {
    verdict += [span(" "), margin(own.lap.time, best.time)]
    draw_lap(edit frame, field.size, if is_record { "Old best" } else { "Your best" }, gray, best)
  }

  centered(edit frame, 2, verdict)

  write(edit frame, 1, first_split_row - 1, [span("Hurdle", gray)])
  for index in 0..hurdle_count {
    write(edit frame, 1, first_split_row + index, [span("{index + 1}".pad_start(6), gray)])
  }

  write(edit frame, 1, run_in_row, [span("Run-in", gray)])
  write(edit frame, 1, run_in_row + 1, [span("Finish", gray)])
  for position, placing in field {
    name = placing.rival?.title else "YOU"
    draw_lap(edit frame, position, "{placing.place} {name}", vest_color(placing.rival), placing.lap)
  }

  draw_plan(edit frame, planned, own.lap)
  centered(edit frame, 18, [
    span("Seconds, strides and leading leg. ", gray),
    span("c", clearance_color(:close)),
    span(" too close  ", gray),
    span("s", clearance_color(:stretched)),
    span(" stretched  ", gray),
    span("X", clearance_color(:hit)),
    span(" hit  ", gray),
    span("*", amber),
    span(" off plan", gray),
  ])
}

// The planned counts, with a mark wherever the player ran another.
fn draw_plan(edit frame: Frame, planned: Plan, own: Lap) {
  write(edit frame, plan_column, first_split_row - 1, [span("Plan", gray)])
  var kept = 0
  for index, count in planned.counts {
    is_kept = own.splits[index].strides == count
    if is_kept { kept += 1 }
    write(edit frame, plan_column, first_split_row + index, [
      if is_kept { span("{count}") } else { bold("{count}*", amber) },
    ])
  }

  centered(edit frame, 3, [span("On plan at {kept} of {hurdle_count}")])
}

fn draw_lap(edit frame: Frame, position: Int, heading: Str, color: Color, finished: Lap) {
  column = label_columns + position * lap_columns
  write(edit frame, column, heading_row, [badge(" {heading}".pad_end(lap_columns - 1), color)])

  times = finished.stretch_times().map(time => seconds(time).pad_start(6))
  for index, split in finished.splits {
    write(edit frame, column, first_split_row + index, [
      span(times[index]),
      bold("{split.strides}".pad_start(4), clearance_color(split.clearance)),
      span(foot_letter(split.lead), foot_color(split.lead)),
      span(fault_sign(split.clearance), clearance_color(split.clearance)),
    ])
  }

  write(edit frame, column, run_in_row, [
    span(times[hurdle_count]),
    span("{finished.run_in}".pad_start(4)),
  ])
  write(edit frame, column, run_in_row + 1, [bold(seconds(finished.time).pad_start(6), color)])
}
