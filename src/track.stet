// The view from the side of the track, which follows the player.
import extra/tui { Color, Frame, Style }
import ./course { hurdle_at, hurdle_count, lap_length }
import ./lap { Split }
import ./paint {
  amber, clearance_color, fill_row, foot_color, foot_letter, gray, night, stage_columns, vest_color,
  white,
}
import ./race { Pose, Race, rival_pose }
import ./rivals { Performance }
import ./runner { Runner }
import ./sprites { Picture }

// At this scale, the next hurdle comes into view as the player lands from the last one.
const millimeters_per_column = 500
const player_column = 11

const rivals_top = 4
const rival_rows = 2
const player_top = 10
const player_rows = 6
const marks_row = 16

const near_lane = Color.numbered(52)
const far_lanes = [Color.numbered(88), Color.numbered(52), Color.numbered(88)]
const lane_paint = Color.numbered(131)

// `at` is where the player is on the lap.
type Camera { at: Int }

// The ground moves by whole columns, so that everything on it moves together.
fn Camera.column(self, at: Int) -> Int {
  player_column + at.floor_div(millimeters_per_column) - @at.floor_div(millimeters_per_column)
}

// `now` is in milliseconds since the gun.
pub fn draw(edit frame: Frame, contest: Race, now: Int) {
  pose = contest.player_pose(now)
  camera = Camera { at: pose.at() }
  for lane, rival in contest.rivals { draw_rival(edit frame, camera, lane, rival, now) }
  draw_player(edit frame, camera, contest.player, pose)
  draw_marks(edit frame, camera, contest.player)
}

// Paints the ground of one lane, with a tick every 5 m and the start and finish lines.
fn draw_lane(edit frame: Frame, camera: Camera, top: Int, rows: Int, ground: Color) {
  for row in top..top + rows { fill_row(edit frame, row, ground) }
  for at in 0..=lap_length by 5000 {
    frame.put(camera.column(at), top + rows - 1, "_", Style {
      color: lane_paint,
      background: ground,
    })
  }

  for row in top..top + rows {
    frame.put(camera.column(0) + 2, row, "│", Style { color: lane_paint, background: ground })
    frame.put(camera.column(lap_length), row, "▀▄", Style { color: white, background: night })
  }
}

// A hurdle that was hit lies flat once the runner is past it.
fn add_hurdles(edit picture: Picture, camera: Camera, splits: [Split], pose: Pose, height: Int) {
  for index in 0..hurdle_count {
    column = camera.column(hurdle_at(index))
    is_down = splits.get(index)?.clearance == :hit and pose.at() > hurdle_at(index)
    for y in 0..height {
      color = if y == height - 1 { amber } else { white }
      if is_down { picture.plot(column + y, 0, color) } else { picture.plot(column, y, color) }
    }

    if not is_down and height > 2 { picture.plot(column - 1, 0, white) }
  }
}

fn draw_rival(edit frame: Frame, camera: Camera, lane: Size, performance: Performance, now: Int) {
  top = rivals_top + lane * rival_rows
  pose = rival_pose(performance, now)
  column = camera.column(pose.at())
  vest = vest_color(performance.rival)
  draw_lane(edit frame, camera, top, rival_rows, far_lanes[lane])

  var picture = Picture.new(rival_rows)
  add_hurdles(edit picture, camera, performance.lap.splits, pose, 2)
  picture.add_rival(column, pose, vest)
  picture.draw(edit frame, top, far_lanes[lane])

  // The label is drawn last, since a figure that's just out of sight still reaches the edge.
  name = performance.rival.title
  meters_apart = (pose.at() - camera.at).abs() / 1000
  style = Style { color: vest, background: far_lanes[lane] }
  if column < 0 {
    frame.put(0, top, "< {name} {meters_apart} m", style)
  } else if column >= stage_columns {
    label = "{name} {meters_apart} m >"
    frame.put(stage_columns - label.size, top, label, style)
  } else {
    frame.put(
      if column < stage_columns / 2 { column + 4 } else { column - 3 - name.size },
      top,
      name,
      style,
    )
  }
}

fn draw_player(edit frame: Frame, camera: Camera, player: Runner, pose: Pose) {
  draw_lane(edit frame, camera, player_top, player_rows, near_lane)
  var picture = Picture.new(player_rows)
  add_hurdles(edit picture, camera, player.splits, pose, 5)
  picture.add_player(player_column, pose, vest_color(none))
  picture.draw(edit frame, player_top, near_lane)
}

// Each coming footfall is a letter, with its count below. The takeoff has its verdict's color.
fn draw_marks(edit frame: Frame, camera: Camera, player: Runner) {
  fill_row(edit frame, marks_row, near_lane)
  forecast = player.forecast()

  // The nearest is drawn last, so that the takeoff's badge can't hide the mark before it.
  for index, mark in reverse player.marks() {
    count = player.strides + index + 1
    column = camera.column(mark.at)
    letter = foot_letter(mark.foot)
    style = Style { color: foot_color(mark.foot), background: near_lane, bold: true }
    is_before_hurdle = mark.hurdles == player.footfall.hurdles
    if is_before_hurdle and forecast is some(next) and count == next.strides {
      color = clearance_color(next.takeoff.clearance())
      frame.put(column - 1, marks_row, " {letter} ", Style { ..style, color, reverse: true })
    } else {
      frame.put(column, marks_row, letter, style)
    }

    // Very short strides leave no room for numbers.
    if is_before_hurdle and player.legs.stride() >= 3 * millimeters_per_column {
      frame.put(column, marks_row + 1, "{count}", Style { color: gray, background: night })
    }
  }
}
