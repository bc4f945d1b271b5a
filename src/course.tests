const after_first_hurdle = Footfall { at: 46_400, foot: :left, hurdles: 1 }

// Returns the strides before the second hurdle, and the leg that leads over it.
fn second_hurdle(stride: Stride) -> (Int, Foot) {
  marks = after_first_hurdle.marks(stride)
  landing = marks.find_where(mark => mark.hurdles == 2) else panic("there's no landing")
  (landing, marks[landing].foot)
}

expect hurdle_at(0) == 45_000 and hurdle_at(9) == 360_000

test "thirteen strides keep the leading leg, fourteen swap it, and fifteen keep it" {
  expect second_hurdle(2420) == (13, :left)
  expect second_hurdle(2250) == (14, :right)
  expect second_hurdle(2100) == (15, :left)
}

test "a stride is taken if it leaves 80 cm before the hurdle, and not if it leaves less" {
  from = Footfall { at: 42_000, foot: :left, hurdles: 0 }
  expect from.next(2200) == Footfall { at: 44_200, foot: :right, hurdles: 0 }
  expect from.next(2201) == Footfall { at: 46_400, foot: :right, hurdles: 1 }
}

test "the marks cross every hurdle, and end at the finish" (stride: Stride) {
  marks = blocks.marks(stride)
  expect marks.count(mark => mark.is_past_finish()) == 1
  expect marks.last()?.hurdles == 10
}
