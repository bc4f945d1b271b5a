// The screen where the plan is edited, with a row for each hurdle.
import extra/tui { Frame }
import ./course { stronger_leg }
import ./paint {
  amber, badge, bold, centered, effort_choice, foot_color, gray, green, red, seconds, span, write,
}
import ./plan { Hurdle, Plan, leading_legs }
import ./rehearsal { rehearse }

const left_edge = 15
const rehearsal_column = 54
const first_hurdle_row = 4

pub fn draw(edit frame: Frame, planned: Plan, chosen: Hurdle) {
  centered(edit frame, 1, [bold("Your plan", amber)])
  write(edit frame, left_edge, first_hurdle_row - 1, [span("Hurdle   Strides   Leading leg", gray)])

  leads = leading_legs(planned.counts, [])
  for hurdle, count in planned.counts {
    lead = leads[hurdle]
    write(edit frame, left_edge, first_hurdle_row + hurdle, [
      span("{hurdle + 1}".pad_start(6) + "    ", gray),
      if hurdle == chosen { badge("< {count} >", amber) } else { bold("  {count}  ") },
      span(if lead == stronger_leg { "   left" } else { "   right (weaker)" }, foot_color(lead)),
    ])
  }

  draw_rehearsal(edit frame, planned)
  weaker = leads.count(lead => lead != stronger_leg)
  centered(edit frame, 16, [
    span("The weaker leg leads at {weaker.with_noun("hurdle", "hurdles")}"),
  ])
  centered(edit frame, 17, [span("Starting effort ", gray)] + effort_choice(planned.effort))
  centered(edit frame, 18, [span("↑ ↓ hurdle     ← → strides     D less effort     K more", gray)])
}

fn draw_rehearsal(edit frame: Frame, planned: Plan) {
  rehearsed = rehearse(planned)
  write(edit frame, rehearsal_column, first_hurdle_row - 1, [span("Rehearsal", gray)])
  for hurdle, split in rehearsed.splits {
    write(edit frame, rehearsal_column, first_hurdle_row + hurdle, [
      span(seconds(split.time).pad_start(7)),
    ])
  }

  row = first_hurdle_row + rehearsed.splits.size
  match rehearsed.lap {
    some(finished) => {
      write(edit frame, left_edge, row, [span("Finish", gray)])
      write(edit frame, rehearsal_column, row, [bold(seconds(finished.time).pad_start(7), green)])
    }
    none => write(edit frame, rehearsal_column, row, [
      bold("Breaks down at hurdle {rehearsed.splits.size + 1}", red),
    ])
  }
}
