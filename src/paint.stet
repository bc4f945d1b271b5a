// The colors and wording that the screens share. Each screen is drawn on a stage of a fixed size.
import extra/tui { Color, Frame, Run, Style }
import ./course { Foot }
import ./hurdling { Clearance }
import ./lap { Hundredths }
import ./legs { Effort }
import ./rivals { Rival }

pub const stage_columns = 80
pub const stage_rows = 24

pub const night = Color.numbered(233)
pub const white = Color.numbered(231)
pub const gray = Color.numbered(246)
pub const green = Color.numbered(77)
pub const amber = Color.numbered(214)
pub const red = Color.numbered(203)

pub table foot_color(foot: Foot) -> Color {
  :left  => :numbered(51)
  :right => :numbered(219)
}

pub table foot_letter(foot: Foot) -> Str {
  :left  => "L"
  :right => "R"
}

pub table clearance_color(clearance: Clearance) -> Color {
  :clean               => green
  :close or :stretched => amber
  :hit                 => red
}

// `rival` is none for the player.
pub table vest_color(rival: Rival?) -> Color {
  none             => :numbered(226)
  some(:okafor)    => :numbered(120)
  some(:lindqvist) => :numbered(111)
  some(:baptiste)  => :numbered(252)
}

pub fn span(text: Str, color: Color = white) -> Run {
  Run { text, style: Style { color, background: night } }
}

pub fn bold(text: Str, color: Color = white) -> Run {
  Run { text, style: Style { color, background: night, bold: true } }
}

// Reversed text still stands out where there are no colors.
pub fn badge(text: Str, color: Color) -> Run {
  Run { text, style: Style { color, background: night, bold: true, reverse: true } }
}

// All three efforts, with the chosen one picked out.
pub fn effort_choice(chosen: Effort) -> List<Run> {
  Effort.all.map(effort => {
    if effort == chosen {
      badge(" {effort.name.upper_ascii()} ", amber)
    } else {
      span(" {effort.name} ", gray)
    }
  })
}

pub fn fill_row(edit frame: Frame, row: Int, background: Color) {
  frame.put(0, row, " ".repeat(frame.columns), Style { background })
}

// Unlike `Frame.put_row`, this keeps the space at the end of a badge.
pub fn write(edit frame: Frame, column: Int, row: Int, runs: [Run]) {
  var at = column
  for run in runs {
    frame.put(at, row, run.text, run.style)
    at += run.text.char_count()
  }
}

pub fn centered(edit frame: Frame, row: Int, runs: [Run]) {
  write(edit frame, (stage_columns - runs.sum(run => run.text.char_count())) / 2, row, runs)
}

// As in "47.30".
pub fn seconds(time: Hundredths) -> Text { "{time / 100}.{(time % 100).zero_pad(2)}" }

// How a time compares with the personal best's, as in "-0.12".
pub fn margin(time: Hundredths, best: Hundredths) -> Run {
  if time < best {
    span("-{seconds(best - time)}", green)
  } else {
    span("+{seconds(time - best)}", red)
  }
}

pub fn meters(millimeters: Int) -> Text { "{(F64(millimeters) / 1000.0).to_fixed(2)} m" }

pub table ordinal(place: Int) -> Text {
  1    => "1st"
  2    => "2nd"
  3    => "3rd"
  else => "{place}th"
}

expect seconds(4703) == "47.03" and seconds(5) == "0.05" and meters(2418) == "2.42 m"
