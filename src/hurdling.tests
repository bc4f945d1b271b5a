fn at_full_speed(lead: Foot, distances: [Size]) -> List<Clearance> {
  distances.map(distance => Takeoff { distance, speed: 9000, lead }.clearance())
}

test "the stronger leg is clean from 1.65 m to 2.55 m" {
  expect at_full_speed(:left, [1149, 1150, 1649, 1650]) == [:hit, :close, :close, :clean]
  expect at_full_speed(:left, [2550, 2551, 3050, 3051]) == [:clean, :stretched, :stretched, :hit]
}

test "the weaker leg has less room" {
  expect at_full_speed(:right, [1299, 1300, 1799, 1800]) == [:hit, :close, :close, :clean]
  expect at_full_speed(:right, [2400, 2401, 2900, 2901]) == [:clean, :stretched, :stretched, :hit]
}

test "the same spot is close at speed, and stretched at a jog" {
  expect Takeoff { distance: 1900, speed: 10_500, lead: :right }.clearance() == :close
  expect Takeoff { distance: 1900, speed: 7000, lead: :right }.clearance() == :clean
  expect Takeoff { distance: 2000, speed: 4500, lead: :right }.clearance() == :stretched
}

test "a runner who's too slow hits the hurdle even from the ideal spot" {
  expect Takeoff { distance: 1600, speed: 4000, lead: :left }.clearance() == :clean
  expect Takeoff { distance: 1600, speed: 3999, lead: :left }.clearance() == :hit
}
