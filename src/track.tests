import random
import ./helpers/running { Rhythm }
import ./helpers/screen_checks { blank_stage, cells_in, verdict_color, words_in }
import ./rivals { Rival }

fn track_at(contest: Race, now: Int) -> Frame {
  var frame = blank_stage()
  draw(edit frame, contest, now)
  frame
}

// A column is 50 cm, and the player is in column 11.
fn column_of(at: Int, player_at: Int) -> Int { 11 + at / 500 - player_at / 500 }

fn columns_where(frame: Frame, row: Size, is_wanted: fn(Char, Style) -> Bool) -> List<Int> {
  var columns = List<Int>()
  for column, cell in cells_in(frame, row) {
    if is_wanted(cell.glyph, cell.style) { columns.push(column) }
  }

  columns
}

test "at every step, each mark in view is drawn where it falls, with its foot's letter" {
  delay = each(0, 100)
  for player in each(Rhythm.all).steps() {
    contest = Race { player, rivals: [] }
    now = player.footfall_time + delay
    player_at = contest.player_pose(now).at()
    var expected = List.filled(80, Char(' '))
    for mark in player.marks() {
      column = column_of(mark.at, player_at)
      if column < 80 {
        expected[column] = if mark.foot is :left { 'L' } else { 'R' }
      }
    }

    cells = cells_in(track_at(contest, now), 16)
    expect cells.map(cell => cell.glyph) == expected
    for cell in cells.filter(cell => cell.glyph != ' ' and not cell.style.reverse) {
      expect cell.style.color == foot_color(if cell.glyph == 'L' { :left } else { :right })
    }
  }
}

test "at every step, the marks up to the hurdle are numbered, and the takeoff has its verdict" {
  for player in each(Rhythm.all).steps() {
    frame = track_at(Race { player, rivals: [] }, player.footfall_time)
    next = player.forecast() else {
      expect columns_where(frame, 16, (_, style) => style.reverse).is_empty()
      continue
    }

    takeoff_at = 45_000 + 35_000 * player.splits.size - next.takeoff.distance
    column = column_of(takeoff_at, player.footfall.at)
    is_shown = next.strides > player.strides and column < 80
    highlighted = columns_where(frame, 16, (glyph, style) => style.reverse and glyph != ' ')
    expect highlighted == if is_shown { [column] } else { [] }
    if not is_shown { continue }

    expect cells_in(frame, 16)[column].style.color == verdict_color(next.takeoff.clearance())
    if player.legs.stride() >= 1500 and column < 79 {
      numbers = List.filled_by(next.strides - player.strides, i => "{player.strides + i + 1}")
      expect words_in(frame.text(), 17) == numbers.join(" ")
      expect cells_in(frame, 17)[column - 1].glyph == ' '
        and cells_in(frame, 17)[column].glyph != ' '
    }
  }
}

// The columns of the hurdles that are in view, and that haven't been knocked over.
fn standing_hurdles(splits: [Split], runner_at: Int, player_at: Int) -> List<Int> {
  var columns = List<Int>()
  for index in 0..10 {
    at = 45_000 + 35_000 * index
    is_down = runner_at > at and splits.get(index)?.clearance == :hit
    if not is_down and 0 <= column_of(at, player_at) < 80 { columns.push(column_of(at, player_at)) }
  }

  columns
}

test "at every step, the player's hurdles stand at their places among the marks" {
  for player in each(Rhythm.all).steps() {
    frame = track_at(Race { player, rivals: [] }, player.footfall_time)
    at = player.footfall.at

    // The player's body is in front of whatever is in columns 6 to 16.
    bars = columns_where(frame, 13, (_, style) => style.color == amber or style.background == amber)
    expect bars.filter(column => column is not 6..=16)
      == standing_hurdles(player.splits, at, at).filter(column => column is not 6..=16)

    vest = columns_where(frame, 12, (_, style) => style.color == vest_color(none))
    expect player.footfall.at == 0 or vest.has(11)
  }
}

test "each rival is drawn in their own lane, where they are, among their own hurdles" {
  var rng = random.new(1)
  rivals = Race.new(edit rng).rivals
  for player in each(Rhythm.steady, Rhythm.mashing).steps() {
    now = player.footfall_time
    frame = track_at(Race { player, rivals }, now)
    for lane, performance in rivals {
      at = rival_pose(performance, now).at()
      column = column_of(at, player.footfall.at)
      name = Rival.all[lane].title
      meters_apart = (at - player.footfall.at).abs() / 1000

      // The start and finish lines cross the row that has the name.
      label = words_in(frame.text(), 4 + 2 * lane)
      if column < 0 { expect label.starts_with("< {name} {meters_apart} m") }
      if column >= 80 { expect label.ends_with("{name} {meters_apart} m >") }
      if 0 <= column < 80 {
        cell = cells_in(frame, 4 + 2 * lane)[column]
        expect [cell.style.color, cell.style.background].has(vest_color(Rival.all[lane]))
      }

      bars = columns_where(frame, 5 + 2 * lane, (glyph, style) => {
        glyph == '▀' and style.color == amber
      })

      standing = standing_hurdles(performance.lap.splits, at, player.footfall.at)
      expect bars.filter(bar => (bar - column).abs() > 2)
        == standing.filter(bar => (bar - column).abs() > 2)
    }
  }
}

test "a rival who's just out of sight doesn't cover their own label, in any pose" {
  var rng = random.new(1)
  performance = Rival.okafor.run(edit rng)
  (column, label) = each((-1, "< Okafor 6 m"), (-2, "< Okafor 6 m"), (80, "Okafor 34 m >"))
  for now in 6000..11_000 by 50 {
    camera = Camera { at: rival_pose(performance, now).at() - 500 * (column - 11) }
    var frame = blank_stage()
    draw_rival(edit frame, camera, 0, performance, now)
    expect words_in(frame.text(), 4).contains(label)
  }
}

test "the finish line is drawn at 400 m" {
  player = Rhythm.steady.steps().first_where(runner => runner.footfall.at > 380_000)
    else panic("the lap is longer")
  frame = track_at(Race { player, rivals: [] }, player.footfall_time)
  expect columns_where(frame, 10, (glyph, _) => glyph == '▀')
    == [column_of(400_000, player.footfall.at)]
}
