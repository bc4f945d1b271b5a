// Pixel drawings of the runners, at two pixels to a row of text.
import extra/tui { Color, Frame, Style }
import ./course { blocks }
import ./paint { foot_color, stage_columns, white }
import ./race { Pose }

const skin = Color.numbered(180)

// In a drawing, h is skin, v the vest, s the shorts, a the leg that lands next, and b the other.
const crouching = """
  ...ss......
  ...ssvvhh..
  ..b.avvhh..
  ..b.a.h....
  .b.a..h....
  """

const planted = """
  .....hh....
  .....hh....
  ....vvv....
  ...hvvv....
  ...hvvvh...
  ....sss....
  .....baa...
  ...aaba....
  .....b.....
  .....bb....
  """

const driving = """
  ......hh...
  ......hh...
  ...hvvv.h..
  ..h.vvvh...
  ....vvv....
  ....ssaaa..
  ....b...a..
  ...b...a...
  ..b........
  ..b........
  """

const reaching = """
  ......hh...
  ......hh...
  ...hvvv....
  ...hvvvhh..
  ....vvv....
  ....sss....
  .b.bb.aa...
  ..b....a...
  ........aa.
  ...........
  """

const hurdling = """
  .......hh..
  ......vhh..
  ...hvvvvhh.
  ..h.vvv....
  .b..ssaaaaa
  ..bbb......
  ...........
  ...........
  ...........
  ...........
  ...........
  """

const far_planted = "..h\n.vh\n.v.\nhh."
const far_reaching = "..h\nhv.\n.v.\nh.h"
const far_hurdling = "..vh.\nhvvhh\n.....\n....."

// A lane, as wide as the stage. A pixel that's none shows the ground.
pub type Picture { rows: Size, pixels: List<Color?> }

pub fn Picture.new(rows: Size) -> Picture {
  Picture { rows, pixels: List.filled(2 * rows * stage_columns, none) }
}

// `height` counts up from the bottom. What falls outside the picture is clipped.
pub fn Picture.plot(edit self, column: Int, height: Int, color: Color) {
  if 0 <= column < stage_columns and 0 <= height < 2 * @rows {
    @pixels[height * stage_columns + column] = color
  }
}

fn Picture.stamp(edit self, column: Int, drawing: Str, pose: Pose, vest: Color) {
  lines = drawing.lines()
  for y, line in lines {
    for x, pixel in line.bytes {
      color = match pixel {
        'h' => skin
        'v' => vest
        's' => white
        'a' => foot_color(pose.to.foot)
        'b' => foot_color(pose.from.foot)
        else => continue
      }

      @plot(column + x - line.size / 2, lines.size - 1 - y, color)
    }
  }
}

fn is_over_hurdle(pose: Pose) -> Bool {
  pose.to.hurdles > pose.from.hurdles and 150 < pose.progress < 950
}

pub fn Picture.add_player(edit self, column: Int, pose: Pose, vest: Color) {
  drawing = match pose.progress {
    _ if pose.from == blocks => crouching
    _ if is_over_hurdle(pose) => hurdling
    0..=299 | 1000 => planted
    300..=649 => driving
    else => reaching
  }

  @stamp(column, drawing, pose, vest)
}

pub fn Picture.add_rival(edit self, column: Int, pose: Pose, vest: Color) {
  drawing = match pose.progress {
    _ if is_over_hurdle(pose) => far_hurdling
    0..=399 => far_planted
    else => far_reaching
  }

  @stamp(column, drawing, pose, vest)
}

// Leaves the cells that have no pixels as they are.
pub fn Picture.draw(self, edit frame: Frame, top: Int, ground: Color) {
  for row in 0..@rows {
    lower = 2 * (@rows - 1 - row) * stage_columns
    for column in 0..stage_columns {
      (glyph, color, background) = match (
        @pixels[lower + stage_columns + column],
        @pixels[lower + column],
      ) {
        (some(above), some(below)) => (if above == below { "█" } else { "▀" }, above, below)
        (some(above), none) => ("▀", above, ground)
        (none, some(below)) => ("▄", below, ground)
        (none, none) => continue
      }

      frame.put(column, top + row, glyph, Style { color, background })
    }
  }
}
