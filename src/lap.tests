// Twenty strides to the first hurdle and thirteen between, at 5 s a stretch.
fn even_lap() -> Lap {
  splits = List.filled_by(10, i => Split {
    time: 500 * (i + 1),
    strides: if i == 0 { 20 } else { 13 },
    lead: :left,
    clearance: :clean,
  })

  Lap { splits, run_in: 18, time: 5500 }
}

// That lap, but with this count and time for the stretch up to one hurdle.
fn with_stretch(hurdle: Size, strides: Size, time: Hundredths) -> Lap {
  var splits = copy even_lap().splits
  splits[hurdle].strides = strides
  for edit split in splits[hurdle..] { split.time = split.time + time - 500 }
  Lap { splits, run_in: 18, time: 5000 + time }
}

fn with_run_in(run_in: Size, time: Hundredths) -> Lap {
  Lap { ..even_lap(), run_in, time: 5000 + time }
}

expect even_lap().could_be_run()

test "one impossible stretch, at any hurdle, makes a lap impossible" {
  hurdle = each(1..10)
  (strides, time, is_possible) = each(
    (14, 500, false),  // An even count would have swapped the leg.
    (11, 500, true),
    (9, 500, false),
    (131, 2000, true),
    (133, 2000, false),
    (13, 298, true),
    (13, 297, false),
    (41, 491, true),
    (41, 490, false),  // There are too many steps for the time.
    (1 << 56, 500, false),
  )
  expect with_stretch(hurdle, strides, time).could_be_run() == is_possible
}

test "the first hurdle is further off, and an even count reaches it with the left leg" {
  expect with_stretch(0, 14, 401).could_be_run()
  (strides, time) = each((12, 500), (21, 500), (20, 400))
  expect not with_stretch(0, strides, time).could_be_run()
}

test "the run-in has limits too" {
  expect with_run_in(13, 350).could_be_run() and with_run_in(155, 2000).could_be_run()
  (strides, time) = each((0, 500), (12, 500), (156, 2000), (13, 349), (50, 500))
  expect not with_run_in(strides, time).could_be_run()
}

test "a lap under 36.37 s is impossible, even if each stretch of it isn't" {
  var splits = copy even_lap().splits
  for i, edit split in splits { split.time = 420 + 310 * i }
  expect Lap { splits, run_in: 18, time: 3637 }.could_be_run()
  expect not Lap { splits, run_in: 18, time: 3636 }.could_be_run()
}
