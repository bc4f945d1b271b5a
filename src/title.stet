// The first screen, which explains the game.
import extra/tui { Frame }
import ./lap { Lap }
import ./paint { amber, badge, bold, centered, foot_color, gray, green, seconds, span, write }

const banner = [
  "▀█▀ █ █ █ █▀▄ ▀█▀ █▀▀ █▀▀ █▄ █   █▀▀ ▀█▀ █▀▄ █ █▀▄ █▀▀ █▀▀",
  " █  █▀█ █ █▀▄  █  █▀  █▀  █ ▀█   ▀▀█  █  █▀▄ █ █ █ █▀  ▀▀█",
  " ▀  ▀ ▀ ▀ ▀ ▀  ▀  ▀▀▀ ▀▀▀ ▀  ▀   ▀▀▀  ▀  ▀ ▀ ▀ ▀▀  ▀▀▀ ▀▀▀",
]

pub fn draw(edit frame: Frame, best: Lap?) {
  for row, line in banner { centered(edit frame, 1 + row, [span(line, amber)]) }
  centered(edit frame, 4, [bold("B  E  T  W  E  E  N")])

  left = foot_color(:left)
  right = foot_color(:right)
  write(edit frame, 7, 6, [
    bold("Run     ", amber),
    span("Tap "),
    badge(" F ", left),
    span(" and "),
    badge(" J ", right),
    span(" in turn, about seven taps in two seconds."),
  ])
  write(edit frame, 15, 7, [
    span("Faster taps take shorter strides. The arrow keys work too.", gray),
  ])
  write(edit frame, 7, 9, [
    bold("Jump    ", amber),
    span("You take off by yourself. Marks show where your feet will"),
  ])
  write(edit frame, 15, 10, [
    span("fall, so steer the last one into the "),
    bold("green", green),
    span("."),
  ])
  write(edit frame, 7, 12, [
    bold("Count   ", amber),
    span("An odd count between hurdles keeps your leading leg. An even"),
  ])
  write(edit frame, 15, 13, [
    span("one swaps it, and your "),
    bold("right", right),
    span(" is weaker than your "),
    bold("left", left),
    span("."),
  ])
  write(edit frame, 7, 15, [
    bold("Tire    ", amber),
    span("K pushes harder for a longer stride, and D eases off."),
  ])
  write(edit frame, 15, 16, [
    span("The pacer keeps to your plan. A adds a stride, S drops one.", gray),
  ])

  if best is some(record) {
    counts = record.splits.map(split => "{split.strides}").join(" ")
    centered(edit frame, 18, [
      span("Personal best "),
      bold(seconds(record.time), amber),
      span("   {counts}", gray),
    ])
  }
}
