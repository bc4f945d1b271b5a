// Helpers for the tests that read a drawn screen, and set it beside the race that it shows.
import extra/tui { Color, Frame, Style }
import ../hurdling { Clearance }
import ../paint { amber, green, red }

pub data Cell { glyph: Char, style: Style }

pub fn blank_stage() -> Frame { Frame.new((80, 24)) }

// Returns all 80 cells of a row.
pub fn cells_in(frame: Frame, row: Size) -> List<Cell> {
  var cells = List<Cell>()
  if frame.runs().get(row) is some(runs) {
    for run in runs {
      for glyph in run.text.chars { cells.push(Cell { glyph, style: run.style }) }
    }
  }

  cells.grow_to(80, Cell { glyph: ' ', style: Style {} })
  cells
}

// Returns a row's text, with one space between its words.
pub fn words_in(screen: Str, row: Size) -> Text {
  (screen.lines().get(row) else "").words().list().join(" ")
}

// A warning may wrap anywhere, so this leaves out all spaces and line breaks.
pub fn shows(screen: Str, text: Str) -> Bool {
  screen.words().list().join("").contains(text.replace(" ", ""))
}

// As in "47.30". The game's own wording isn't used, so that a slip in it shows.
pub fn in_seconds(hundredths: Int) -> Text { (F64(hundredths) / 100.0).to_fixed(2) }

pub table verdict_color(clearance: Clearance) -> Color {
  :clean     => green
  :close     => amber
  :stretched => amber
  :hit       => red
}
