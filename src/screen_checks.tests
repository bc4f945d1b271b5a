// Helpers for the tests that read a drawn screen, and set it beside the race that it shows.
import extra/tui { Color, Frame, Style }
import ./hurdling { Clearance }
import ./lap { Lap }
import ./legs { Effort }
import ./paint { amber, green, red }
import ./runner { Runner }

pub data Cell { glyph: Char, style: Style }

pub fn blank_stage() -> Frame { Frame.new((80, 24)) }

// Returns all 80 cells of a row.
pub fn cells_in(frame: Frame, row: Size) -> List<Cell> {
  var cells = List<Cell>()
  if frame.runs().get(row) is some(runs) {
    for run in runs {
      for glyph in run.text.chars { cells.push(Cell { glyph, style: run.style }) }
    }
  }

  cells.grow_to(80, Cell { glyph: ' ', style: Style {} })
  cells
}

// Returns a row's text, with one space between its words.
pub fn words_in(frame: Frame, row: Size) -> Text {
  (frame.text().lines().get(row) else "").words().list().join(" ")
}

// As in "47.30". The game's own wording isn't used, so that a slip in it shows.
pub fn in_seconds(hundredths: Int) -> Text { (F64(hundredths) / 100.0).to_fixed(2) }

pub table verdict_color(clearance: Clearance) -> Color {
  :clean     => green
  :close     => amber
  :stretched => amber
  :hit       => red
}

// Between them, these give every verdict on both legs, and strides from 0.8 m to 2.5 m.
pub table Rhythm | effort: Effort | gaps: [Int; 3] {
  steady         | :steady        | [270, 270, 270]
  brisk          | :hard          | [250, 255, 260]
  uneven         | :easy          | [200, 380, 290]
  mashing        | :hard          | [1, 1, 1]
  stopping       | :steady        | [120, 120, 1400]
}

// Returns the runner in the blocks, and after each step to the finish.
pub fn Rhythm.steps(self) -> List<Runner> {
  var runner = Runner.new()
  runner.set_effort(@effort)
  var steps: List<Runner> = [runner]
  while runner.lap is none {
    _ = runner.tap(runner.footfall.foot.other(), runner.footfall_time + @gaps[steps.size % 3])
    steps.push(runner)
  }

  steps
}

pub fn Rhythm.lap(self) -> Lap {
  @steps().last()?.lap else panic("the steps end at the finish")
}

test "the rhythms reach every verdict on both legs, and both short and long strides" {
  splits = Rhythm.all.flat_map(rhythm => rhythm.lap().splits)
  expect Set.of(splits.map(split => (split.clearance, split.lead))).size == 8

  strides = Rhythm.all.flat_map(rhythm => rhythm.steps().map(runner => runner.legs.stride()))
  expect strides.any(stride => stride < 1000) and strides.any(stride => stride > 2400)
}

// The same taps always run the same lap, so that a saved best stays a fair time to beat.
test time_and_counts {
  :steady   => (5146, [20, 15, 15, 14, 16, 15, 15, 15, 15, 17])
  :brisk    => (4975, [19, 14, 15, 14, 14, 14, 16, 17, 19, 18])
  :uneven   => (5193, [20, 13, 13, 13, 14, 14, 14, 15, 15, 15])
  :mashing  => (5488, [38, 39, 39, 39, 39, 39, 39, 39, 39, 39])
  :stopping => (15_375, [27, 20, 20, 21, 22, 22, 23, 24, 25, 28])
}

fn time_and_counts(rhythm: Rhythm) -> (Int, List<Size>) {
  finished = rhythm.lap()
  (finished.time, finished.splits.map(split => split.strides))
}
