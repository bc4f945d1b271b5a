test "a runner who can't stretch any further is told to add a stride" {
  far = Takeoff { distance: 2900, speed: 8000, lead: :left }
  expect advice(far, Legs { beat: 299 }) == "too far: tap slower"
  expect advice(far, Legs { beat: 300 }) == "can't reach: quicken, add a stride"
}
