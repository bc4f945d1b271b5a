test "a runner who can't stretch any further is told to add a stride" {
  far = Takeoff { distance: 2900, speed: 8000, lead: :left }
  expect advice(far, Legs { beat: 299, momentum: 1000 }) == "too far: tap slower"
  expect advice(far, Legs { beat: 300, momentum: 1000 }) == "can't reach: quicken, add a stride"
}

test "there's no advice while the stride is still growing" {
  takeoff = Takeoff { distance: each(900, 1700, 2900), speed: 5000, lead: :left }
  expect advice(takeoff, Legs {}) == "gathering speed..."
}
