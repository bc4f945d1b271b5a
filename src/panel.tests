import extra/tui { Color }
import ./heat { solo_heat }
import ./helpers/running { AnyGap, Rhythm, Spell, hold_beat, step_after }
import ./helpers/screen_checks { blank_stage, cells_in, in_seconds, verdict_color, words_in }
import ./hurdling { Clearance }
import ./lap { Lap }
import ./legs { Effort }
import ./plan { starting_plan, with_count_changed }
import ./steady_beat { beat_for }

test "by the forecast, a runner who can't stretch any further is told to add a stride" {
  far = Takeoff { distance: 2900, speed: 8000, lead: :left }
  expect advice_by_forecast(far, Legs { cadence: 299, momentum: 1000 }) == "too far: tap slower"
  expect advice_by_forecast(far, Legs { cadence: 300, momentum: 1000 })
    == "too far: quicken, add a stride"
}

test "the forecast doesn't steer a runner whose stride is still growing" {
  takeoff = Takeoff { distance: each(900, 1700, 2900), speed: 5000, lead: :left }
  expect advice_by_forecast(takeoff, Legs {}) == "gathering speed..."
}

// The legs after a long run with every step this long, with tiring left out.
fn settled_at(step_time: Size) -> Legs {
  var body = Legs {}
  for _ in 0..60 { body = Legs { ..body.after_step(step_time), energy: 5000 } }
  body
}

test "at any steady rhythm, following the forecast's advice has the effect that it's meant to" {
  for step_time in 140..=900 by 10 {
    // The stride only starts to shorten below 300 ms.
    (body, quicker, slower) =
      (settled_at(step_time), settled_at(min(step_time, 300) - 10), settled_at(step_time + 10))
    for distance in 800..800 + body.stride() by 100 {
      takeoff = Takeoff { distance, speed: body.speed(), lead: :left }
      match advice_by_forecast(takeoff, body) {
        "on the mark" => expect takeoff.clearance() == :clean
        "too close: tap faster" => expect quicker.stride() < body.stride()
        "too far: tap slower" => expect slower.stride() > body.stride()
        "too far: quicken, add a stride" =>
          expect slower.stride() <= body.stride() and quicker.stride() < body.stride()
        "too slow to clear it" => expect body.speed() < 4000
        "losing speed: tap faster" => expect step_time > 450 and quicker.speed() > body.speed()
        else => panic("at {step_time} ms, the advice is {advice_by_forecast(takeoff, body)}")
      }
    }
  }
}

// The panel at the moment that the runner's foot lands.
fn panel_for(
  player: Runner,
  prior_best: Lap? = none,
  calls: Counts = starting_plan.counts,
) -> Frame {
  var frame = blank_stage()
  draw(edit frame, solo_heat(player, calls, prior_best), player.footfall_time)
  frame
}

test "at any rhythm, nothing on the panel runs off the stage" {
  best = Rhythm.steady.lap()
  gap = each(1, 250, 280, 320, 440, 470, 600, 60_000)
  var player = Runner.new()
  player.set_effort(each(Effort.all))
  while player.lap is none {
    step_after(edit player, gap)

    // A frame that's wider than the stage keeps what would have been cut off.
    var frame = Frame.new((120, 24))
    draw(edit frame, solo_heat(player, starting_plan.counts, best), player.footfall_time)
    for line in frame.text().lines() { expect line.char_count() <= 80 }
  }
}

// The zones as NOTES.md gives them.
fn zone_at(distance: Int, speed: Int, lead: Foot) -> (Char, Clearance) {
  miss = (distance - 1200 - speed / 10).abs()
  clean = if lead is :left { 450 } else { 300 }
  if speed < 4000 or miss > clean + 500 { return ('·', :hit) }
  if miss > clean { ('▒', :close) } else { ('█', :clean) }
}

test "at every step, the gauge points at the takeoff, among the zones for its speed and leg" {
  for player in each(Rhythm.all).steps() {
    cells = cells_in(panel_for(player), 20)
    takeoff = player.forecast()?.takeoff else {
      expect cells.all(cell => cell.glyph == ' ')
      continue
    }

    // A column is 6 cm.
    hurdle = cells.find_where(cell => cell.glyph == '┫') else panic("there's no hurdle")
    pointer = cells.find_where(cell => cell.glyph == '▼') else panic("there's no pointer")
    expect (60 * (hurdle - pointer) - takeoff.distance).abs() <= 30
    for column in 12..hurdle {
      if (column - pointer).abs() <= 1 { continue }
      (glyph, zone) = zone_at(60 * (hurdle - column), player.legs.speed(), takeoff.lead)
      expect (cells[column].glyph, cells[column].style.color) == (glyph, verdict_color(zone))
    }
  }
}

test "at every step, the forecast is worded with its hurdle, count, leg and advice" {
  for player in each(Rhythm.all).steps() {
    frame = panel_for(player)
    line = words_in(frame.text(), 19)
    next = player.forecast() else {
      // On the run-in, it counts the strides that are left, right up to the last one.
      to_go = (400_000 - player.footfall.at).ceil_div(player.legs.stride())
      noun = if to_go == 1 { "stride" } else { "strides" }
      run_in = "No more hurdles. Spend what's left! {to_go} {noun} to go"
      expect line == if player.lap is none { run_in } else { "" }
      continue
    }

    leg = if next.takeoff.lead is :left { "LEFT leads" } else { "RIGHT leads (weaker)" }
    beat = beat_for(player, starting_plan.counts[player.splits.size])
    cadence = player.legs.cadence
    (hint, color): (Str, Color) = match beat {
      some(shown) if player.footfall.at > 0 => match cadence - shown {
        -5..=5 => ("hold it", green)
        6..=999 => ("tap faster", amber)
        else => ("tap slower", amber)
      }
      else =>
        (advice_by_forecast(next.takeoff, player.legs), verdict_color(next.takeoff.clearance()))
    }

    expect line == "Next {player.splits.size + 1}/10 {next.strides} strides {leg} {hint}"
    expect cells_in(frame, 19).last_where(cell => cell.glyph != ' ')?.style.color == color
  }
}

test advice_by_forecast_at {
  1649, 9000, :left  => "too close: tap faster"
  1650, 9000, :left  => "on the mark"
  1650, 9000, :right => "too close: tap faster"
  900, 9000, :left   => "too close: tap faster"
  2550, 9000, :left  => "on the mark"
  2550, 9000, :right => "too far: tap slower"
  3400, 9000, :left  => "too far: tap slower"
  1600, 3999, :left  => "too slow to clear it"
}

fn advice_by_forecast_at(distance: Size, speed: Int, lead: Foot) -> Text {
  advice_by_forecast(Takeoff { distance, speed, lead }, Legs { momentum: 1000 })
}

test advice_by_beat_at {
  264, 270 => "tap slower"
  265, 270 => "hold it"
  275, 270 => "hold it"
  276, 270 => "tap faster"
}

fn advice_by_beat_at(cadence: Cadence, beat: Beat) -> Text { advice_by_beat(cadence, beat).text }

table verdict_words(clearance: Clearance) -> Str {
  :clean     => "clean"
  :close     => "too close"
  :stretched => "stretched"
  :hit       => "HIT"
}

test "each hurdle is reported as it was run, and compared with the same hurdle of the best lap" {
  best = Rhythm.steady.lap()
  for player in each(Rhythm.all).steps() {
    split = player.splits.last() else continue
    if player.strides > 0 { continue }

    number = player.splits.size
    leg = if split.lead is :right { ", weaker leg" } else { "" }
    report = "Hurdle {number}: {verdict_words(split.clearance)}{leg}"
      + " after {split.strides} strides, at {in_seconds(split.time)}"
    expect words_in(panel_for(player).text(), 18) == report

    behind = split.time - best.splits[number - 1].time
    sign = if behind < 0 { "-" } else { "+" }
    expect words_in(panel_for(player, best).text(), 18)
      == "{report} {sign}{in_seconds(behind.abs())}"
  }
}

test "the top rows have the clock, each hurdle as it was run, and the rest as planned" {
  for player in each(Rhythm.all).steps() {
    frame = panel_for(player)
    time = player.lap?.time else player.footfall_time / 10
    expect words_in(frame.text(), 0).ends_with(" 1st {in_seconds(time)}")

    var counts = player.splits.map(split => "{split.strides}{split.lead.name[..1].upper_ascii()}")
    var labels = List<Text>.filled(counts.size, "ran")
    var is_left = player.splits.last()?.lead == :left
    for count in starting_plan.counts[player.splits.size..] {
      if count % 2 == 0 { is_left = not is_left }
      labels.push(if counts.size == player.splits.size { "CALL" } else { "plan" })
      counts.push("{count}{if is_left { "L" } else { "R" }}")
    }

    expect words_in(frame.text(), 1) == counts.join(" ")
      and words_in(frame.text(), 2) == labels.join(" ")

    cells = cells_in(frame, 1)
    for i, split in player.splits {
      expect cells[1 + 8 * i].style.color == verdict_color(split.clearance)
    }
  }
}

test "the readouts give the stride, cadence, speed, effort and energy" {
  body = Legs { cadence: 250, effort: :hard, energy: 4000, momentum: 1000 }
  var frame = blank_stage()
  write(edit frame, 0, 0, stride_line(body))
  write(edit frame, 0, 1, energy_line(body))
  expect words_in(frame.text(), 0) == "Stride 2.22 m 4.0 taps/s 8.9 m/s Effort easy steady HARD"
  expect words_in(frame.text(), 1) == "Legs {"■".repeat(12)}{"·".repeat(18)}"
}

test "at every step, the readouts are of the player's own legs" {
  for player in Rhythm.uneven.steps() {
    frame = panel_for(player)
    expect words_in(frame.text(), 21).starts_with("Stride {meters(player.legs.stride())}")
    expect words_in(frame.text(), 22).count("■") == (30 * player.legs.energy).ceil_div(10_000)
  }
}

// The counts at which the beats of README.md take off cleanly for the next hurdle.
fn clean_counts(player: Runner) -> List<Size> {
  var counts = List<Size>()
  for beat in 200..=450 {
    var ahead = copy player
    while ahead.takeoff() is none { step_after(edit ahead, beat) }
    if ahead.takeoff()?.clearance() == :clean { counts.push(ahead.strides) }
  }

  counts
}

fn expect_true_promise(player: Runner) {
  due: Text = if player.splits.size == 10 {
    ""
  } else if clean_counts(player).min() is some(count) {
    "Good for {count} strides"
  } else {
    "No clean takeoff at this effort"
  }

  expect words_in(panel_for(player).text(), 22).words().list()[2..].join(" ") == due
}

test "at every step, the promise is the smallest count that a steady beat takes off cleanly at" {
  for player in each(Rhythm.all).steps() { expect_true_promise(player) }
}

test "the promise is true after any mix of efforts and beats" (spells: List<Spell>) {
  var player = Runner.new()
  for spell in spells {
    player.set_effort(spell.effort)
    expect_true_promise(player)
    hold_beat(edit player, spell.taps, spell.beat)
    expect_true_promise(player)
  }
}

// Out of the blocks, the advice has to agree with whatever beat is on the screen.
fn expect_advice_follows_beat(player: Runner, calls: Counts) {
  frame = panel_for(player, calls: calls)
  shown = words_in(frame.text(), 3).cut('(').1 else return
  beat = shown.cut(' ').0.to_int() else panic("a beat is a number")
  lag = player.legs.cadence - beat
  due = if lag > 5 { "tap faster" } else if lag < -5 { "tap slower" } else { "hold it" }
  line = words_in(frame.text(), 19)
  expect line.ends_with("leads {due}") or line.ends_with("(weaker) {due}")
}

test "at any cadence, and for any call, the advice follows the beat that's shown" (gap: AnyGap) {
  set_time_limit(120s)
  var player = Runner.new()
  player.set_effort(each(Effort.all))

  // These cadences come both before the first hurdle and after it.
  for (taps, wait) in [(3, gap), (3, 700), (18, 260), (3, gap), (3, 700)] {
    for _ in 0..taps {
      step_after(edit player, wait)
      var calls: Counts = starting_plan.counts
      for _ in 0..4 {
        expect_advice_follows_beat(player, calls)
        calls = with_count_changed(calls, player.splits.size, 1)
      }
    }
  }
}
