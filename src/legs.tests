import ./course { Foot }

const flying = Legs { momentum: 1000 }

// The stride that fits this many between a landing and a takeoff at 2.1 m.
fn stride_for(count: Int) -> Int { 31_500 / count }

test "fresh legs can take thirteen strides, and tired ones can't at any cadence or effort" {
  expect flying.stride() == 2530 and flying.speed() == 9035
  expect Legs { ..flying, cadence: 260 }.stride() >= stride_for(13)
  expect Legs { ..flying, energy: 1500, cadence: slowest_cadence, effort: :hard }.stride()
    < stride_for(13)
}

test "mashing is no faster than four taps a second, and tires the legs sooner" {
  brisk = Legs { ..flying, cadence: 250 }
  mashing = Legs { ..flying, cadence: 125 }
  expect mashing.speed() <= brisk.speed()
  expect mashing.after_step(125).energy < brisk.after_step(250).energy
}

test "effort makes no difference to empty legs" {
  expect Legs { ..flying, energy: 0, effort: each(Effort.all) }.stride() == 1824
}

test "one uneven tap moves the cadence a third of the way" {
  var legs = flying
  legs.keep_time(250)
  expect legs == Legs { ..flying, cadence: 270 }
}

test "a runner who stops has to get going again" {
  var legs = flying
  legs.keep_time(1h.ms())
  expect legs.momentum == standing_momentum
  for _ in 0..25 { legs = legs.after_step(natural_cadence) }
  expect legs.momentum == 1000
}

test "a fault costs its share of the speed and some energy, and the speed comes back" {
  (distance, lead, momentum, energy) = each(
    (2100, Foot.left, 1000, 10_000),
    (2100, Foot.right, 940, 9970),
    (1400, Foot.left, 880, 9940),
    (2800, Foot.left, 880, 9940),
    (1400, Foot.right, 820, 9910),
    (900, Foot.left, 680, 9840),
    (900, Foot.right, 620, 9810),
  )
  var legs = flying
  legs.land_from(Takeoff { distance, speed: 9000, lead })
  expect legs == Legs { momentum, energy }

  for _ in 0..9 { legs = legs.after_step(natural_cadence) }
  expect not legs.is_gathering_speed()
}
