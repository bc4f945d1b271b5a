// The screen where the plan is edited, with a row for each hurdle.
import extra/tui { Frame, Run }
import ./course { stronger_leg }
import ./paint { amber, badge, bold, centered, effort_choice, foot_color, gray, green, span, write }
import ./plan { Hurdle, Plan }

const left_edge = 17
const first_hurdle_row = 4

pub fn draw(edit frame: Frame, planned: Plan, chosen: Hurdle) {
  centered(edit frame, 1, [bold("Your plan", amber)])
  write(edit frame, left_edge, first_hurdle_row - 1, [span("Hurdle   Strides   Leading leg", gray)])

  leads = planned.leads([])
  for hurdle, count in planned.counts {
    lead = leads[hurdle]
    write(edit frame, left_edge, first_hurdle_row + hurdle, [
      span("{hurdle + 1}".pad_start(6) + "    ", gray),
      if hurdle == chosen { badge("< {count} >", amber) } else { bold("  {count}  ") },
      span(if lead == stronger_leg { "   left" } else { "   right (weaker)" }, foot_color(lead)),
    ])
  }

  weaker = leads.count(lead => lead != stronger_leg)
  centered(edit frame, 16, [
    span("The weaker leg leads at {weaker.with_noun("hurdle", "hurdles")}"),
  ])
  centered(edit frame, 17, [span("Starting effort ", gray)] + effort_choice(planned.effort))
  centered(edit frame, 18, [span("↑ ↓ hurdle     ← → strides     D less effort     K more", gray)])
  centered(edit frame, 21, [
    badge(" Space ", green),
    span(" to race     Esc for help     Q to quit", gray),
  ])
}
