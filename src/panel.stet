// The readouts above and below the track. `now` is in milliseconds since the gun.
import extra/tui { Frame, Run }
import ./course { Foot, blocks, hurdle_count, stronger_leg }
import ./heat { Call, Heat }
import ./hurdling { Takeoff, ideal_distance, slowest_clearance }
import ./lap { Split }
import ./legs { Cadence, Legs, full_energy }
import ./paint {
  amber, badge, bold, centered, clearance_color, effort_choice, foot_color, foot_letter, gray,
  green, margin, meters, ordinal, red, seconds, span, white, write,
}
import ./plan { Counts, leading_legs }
import ./runner { Runner }
import ./steady_beat { Beat, fewest_clean_strides }

// The last row above the track.
const call_row = 3

// The first row below the track.
const top = 18

// In milliseconds.
const set_notice = 1000
const stumble_notice = 700
const beat_tolerance = 5

// The takeoff gauge shows the ground just before the hurdle, at this many millimeters a column.
const gauge_scale = 60
const gauge_columns = 66

const energy_columns = 30
const pacer_columns = 20

pub fn draw(edit frame: Frame, heat: Heat, now: Int) {
  player = heat.race.player
  time = player.lap?.time else max(now, 0) / 10
  write(edit frame, 1, 0, [bold("THIRTEEN STRIDES BETWEEN")])
  write(edit frame, 66, 0, [
    bold(ordinal(heat.race.place(now)), amber),
    bold(seconds(time).pad_start(10)),
  ])

  if heat.prior_best is some(best) {
    write(edit frame, 48, 0, [span("Best {seconds(best.time)}", gray)])
  }

  draw_counts(edit frame, heat.calls, player.splits)
  call = heat.call()
  if call is some(next) { draw_call(edit frame, next) }
  if call?.beat is some(beat) {
    write(edit frame, 39, call_row, pacer(beat, heat.time_to_tap(beat, now)))
  }

  centered(edit frame, top, announcement(heat, now))
  write(edit frame, 1, top + 1, outlook(player, call?.beat))
  if player.forecast() is some(forecast) { draw_gauge(edit frame, top + 2, forecast.takeoff) }
  write(edit frame, 1, top + 3, stride_line(player.legs))
  write(edit frame, 1, top + 4, energy_line(player.legs) + promise(player))
  centered(edit frame, top + 5, [
    span("F", foot_color(:left)),
    span(" left foot   ", gray),
    span("J", foot_color(:right)),
    span(" right foot   D ease off   K push   Esc give up   Q quit", gray),
  ])
}

// The stride count and leading leg of each hurdle. The word below says whether it's been run.
fn draw_counts(edit frame: Frame, calls: Counts, splits: [Split]) {
  for index, lead in leading_legs(calls, splits) {
    column = 1 + 8 * index
    if splits.get(index) is some(split) {
      write(edit frame, column, 1, [
        bold("{split.strides}", clearance_color(split.clearance)),
        bold(foot_letter(lead), foot_color(lead)),
      ])
      write(edit frame, column, 2, [span("ran", gray)])
    } else {
      is_next = index == splits.size
      write(edit frame, column, 1, [
        span("{calls[index]}", if is_next { white } else { gray }),
        span(foot_letter(lead), foot_color(lead)),
      ])
      write(edit frame, column, 2, [if is_next { bold("CALL") } else { span("plan", gray) }])
    }
  }
}

fn draw_call(edit frame: Frame, call: Call) {
  write(edit frame, 1, call_row, [
    span("Call ", gray),
    bold("{call.count} "),
    badge(" {call.lead.name.upper_ascii()} ", foot_color(call.lead)),
  ])
  write(edit frame, 18, call_row, match call.beat {
    some(beat) => [bold(taps_a_second(beat)), span(" ({beat} ms)", gray)]
    none => [bold("Can't make {call.count} cleanly", amber)]
  })

  write(edit frame, 64, call_row, [span("A more  S fewer", gray)])
}

// It's empty until the footfall or the gun, and full from the moment that the tap is due.
fn pacer(beat: Beat, time_to_tap: Int) -> List<Run> {
  empty = (time_to_tap.clamp(0, beat) * pacer_columns).ceil_div(beat)
  [
    span("[", gray),
    span("█".repeat(pacer_columns - empty), if empty == 0 { green } else { white }),
    span("·".repeat(empty) + "]", gray),
  ]
}

fn taps_a_second(ms_a_tap: Int) -> Text { "{(1000.0 / F64(ms_a_tap)).to_fixed(1)} taps/s" }

fn key_for(foot: Foot) -> Run {
  badge(if foot is :left { " F " } else { " J " }, foot_color(foot))
}

fn announcement(heat: Heat, now: Int) -> List<Run> {
  player = heat.race.player
  next_key = key_for(player.footfall.foot.other())
  if now < -set_notice {
    return [bold("On your marks...  "), next_key, span(" goes first")]
  }

  if now < 0 {
    return [bold("Set...  ", amber), next_key, span(" goes first")]
  }

  if player.lap is some(finished) { return [bold("Finished in {seconds(finished.time)}", green)] }
  if heat.last_stumble is some(time) and now - time < stumble_notice {
    return [bold("Other foot!  ", red), next_key]
  }

  if player.footfall == blocks { return [badge("  GO!  ", green), span("  "), next_key] }
  split = player.splits.last() else return []
  report = last_hurdle(player.splits.size, split)
  best = heat.prior_best else return report
  report + [span("  "), margin(split.time, best.splits[player.splits.size - 1].time)]
}

fn last_hurdle(number: Int, split: Split) -> List<Run> {
  verdict = match split.clearance {
    :clean => "clean"
    :close => "too close"
    :stretched => "stretched"
    :hit => "HIT"
  }

  [
    span("Hurdle {number}: ", gray),
    bold(verdict, clearance_color(split.clearance)),
    span(if split.lead == stronger_leg { "" } else { ", weaker leg" }, foot_color(split.lead)),
    span(" after {split.strides} strides, at {seconds(split.time)}", gray),
  ]
}

// What will happen at the next hurdle if nothing changes.
fn outlook(player: Runner, beat: Beat?) -> List<Run> {
  if player.lap is not none { return [] }
  forecast = player.forecast() else {
    // The runner is drawn on the way to the next mark, and so reaches the line before the last tap.
    return [
      bold("No more hurdles. Spend what's left!", amber),
      bold("   {player.marks().size.with_noun("stride", "strides")} to go"),
    ]
  }

  takeoff = forecast.takeoff
  [
    span("Next {player.splits.size + 1}/{hurdle_count}".pad_end(11), gray),
    bold("{forecast.strides} strides  "),
    badge(
      if takeoff.lead == stronger_leg { " LEFT leads " } else { " RIGHT leads (weaker) " },
      foot_color(takeoff.lead),
    ),
    span("  "),
    if beat is some(shown) and player.footfall != blocks {
      advice_by_beat(player.legs.cadence, shown)
    } else {
      bold(advice_by_forecast(takeoff, player.legs), clearance_color(takeoff.clearance()))
    },
  ]
}

// Steers toward the call's beat. This doesn't take the forecast's color, since the forecast
// assumes the present stride, and so may show a hit that holding the beat avoids.
fn advice_by_beat(cadence: Cadence, beat: Beat) -> Run {
  if (cadence - beat).abs() <= beat_tolerance { return bold("hold it", green) }
  bold(if cadence > beat { "tap faster" } else { "tap slower" }, amber)
}

// Steers by the forecast, in the blocks or when there's no beat to follow.
fn advice_by_forecast(takeoff: Takeoff, body: Legs) -> Str {
  // The marks assume the present stride, so steering by them now would overcorrect.
  if body.is_gathering_speed() { return "gathering speed..." }
  if takeoff.clearance() is :clean { return "on the mark" }
  if takeoff.speed < slowest_clearance { return "too slow to clear it" }

  // Here quicker taps lengthen the stride, so the steering below would be the wrong way round.
  if body.is_stopping() { return "losing speed: tap faster" }
  if takeoff.distance < ideal_distance(takeoff.speed) { return "too close: tap faster" }
  if body.is_at_full_stretch() { "too far: quicken, add a stride" } else { "too far: tap slower" }
}

// The zones come from the rule itself, so they move with the speed and narrow for the weaker leg.
fn draw_gauge(edit frame: Frame, row: Int, takeoff: Takeoff) {
  hurdle_column = 11 + gauge_columns
  write(edit frame, 1, row, [span("Takeoff", gray)])
  for offset in 1..gauge_columns {
    clearance = Takeoff { ..takeoff, distance: offset * gauge_scale }.clearance()
    glyph = match clearance {
      :clean => "█"
      :close | :stretched => "▒"
      :hit => "·"
    }

    write(edit frame, hurdle_column - offset, row, [span(glyph, clearance_color(clearance))])
  }

  write(edit frame, hurdle_column, row, [bold("┫")])
  column = hurdle_column - (takeoff.distance + gauge_scale / 2) / gauge_scale
  write(edit frame, column - 1, row, [badge(" ▼ ", white)])
}

fn stride_line(body: Legs) -> List<Run> {
  [
    span("Stride     ", gray),
    bold(meters(body.stride())),
    span("   {taps_a_second(body.cadence)}"),
    span("{(F64(body.speed()) / 1000.0).to_fixed(1)} m/s".pad_start(11)),
    span("     Effort ", gray),
  ] + effort_choice(body.effort)
}

fn energy_line(body: Legs) -> List<Run> {
  filled = (body.energy * energy_columns).ceil_div(full_energy)
  color = if filled * 2 > energy_columns {
    green
  } else if filled * 5 > energy_columns {
    amber
  } else {
    red
  }

  [
    span("Legs       ", gray),
    span("■".repeat(filled), color),
    span("·".repeat(energy_columns - filled), gray),
  ]
}

// The fewest strides that can still clear the next hurdle cleanly.
fn promise(player: Runner) -> List<Run> {
  if player.splits.size == hurdle_count { return [] }
  match fewest_clean_strides(player) {
    some(count) => [span("     Good for ", gray), bold("{count}"), span(" strides", gray)]
    none => [span("     No clean takeoff at this effort", amber)]
  }
}
