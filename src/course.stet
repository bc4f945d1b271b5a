// The lap of 400 m, and where a stride of a given length puts the next foot on it.
// Distances are in millimeters.

pub const lap_length = 400_000
pub const hurdle_count = 10
const first_hurdle = 45_000
const hurdle_spacing = 35_000

// No foot is planted nearer than this in front of a hurdle.
pub const nearest_takeoff = 800

// How far past a hurdle the leading foot comes down.
const landing_distance = 1400

// No legs take a stride outside this range (see `Legs.stride`).
pub type Stride = Int where shortest_stride <= it <= longest_stride
pub const shortest_stride = 250
pub const longest_stride = 3000

// Nobody runs faster than this, in millimeters a millisecond, or meters a second.
pub const top_speed = 11

pub type HurdlesPassed = Int where 0 <= it <= hurdle_count

pub type Foot = left | right

pub const stronger_leg = Foot.left

pub fn Foot.other(self) -> Foot {
  claim result != self

  if self is :left { :right } else { :left }
}

// Hurdles are counted from 0.
pub fn hurdle_at(index: HurdlesPassed) -> Int {
  require index < hurdle_count

  first_hurdle + hurdle_spacing * index
}

// Where the strides after this many hurdles begin.
pub fn stretch_start(hurdles: HurdlesPassed) -> Int {
  if hurdles == 0 { 0 } else { hurdle_at(hurdles - 1) + landing_distance }
}

pub data Footfall { at: Int, foot: Foot, hurdles: HurdlesPassed }

// The weaker foot pushes off last, so the stronger one takes the first stride.
pub const blocks = Footfall { at: 0, foot: stronger_leg.other(), hurdles: 0 }

pub fn Footfall.is_past_finish(self) -> Bool { @at >= lap_length }

// Returns none on the run-in, after the last hurdle.
pub fn Footfall.distance_to_hurdle(self) -> Int? {
  if @hurdles < hurdle_count { hurdle_at(@hurdles) - @at } else { none }
}

// A runner jumps when there's no room for another stride.
pub fn Footfall.is_takeoff(self, stride: Stride) -> Bool {
  @distance_to_hurdle() is some(distance) and distance - stride < nearest_takeoff
}

pub fn Footfall.next(self, stride: Stride) -> Footfall {
  claim result.foot != @foot

  // A step is one stride long, unless it crosses the next hurdle.
  claim if result.hurdles == @hurdles {
    result.at == @at + stride
  } else {
    result.hurdles == @hurdles + 1 and result.at == hurdle_at(@hurdles) + landing_distance
  }

  // Nobody runs through a hurdle.
  claim if result.hurdles == @hurdles and @hurdles < hurdle_count {
    result.at <= hurdle_at(@hurdles) - nearest_takeoff
  }

  foot = @foot.other()
  if @is_takeoff(stride) {
    Footfall { at: hurdle_at(@hurdles) + landing_distance, foot, hurdles: @hurdles + 1 }
  } else {
    Footfall { at: @at + stride, foot, hurdles: @hurdles }
  }
}

// Predicts the footfalls from here to the finish, if every stride is this long.
pub fn Footfall.marks(self, stride: Stride) -> List<Footfall> {
  claim result.is_empty() == @is_past_finish()
  claim if result.size > 0 { result[0] == @next(stride) }
  claim every i in 1..result.size { result[i] == result[i - 1].next(stride) }
  claim if result.last() is some(mark) { mark.is_past_finish() }

  // For as long as there's room before the next hurdle, they're evenly spaced, on alternate feet.
  claim every i, mark in result {
    if @distance_to_hurdle() is some(distance) and distance - (i + 1) * stride >= nearest_takeoff {
      mark.at == @at + (i + 1) * stride
        and mark.hurdles == @hurdles
        and (mark.foot == @foot) == (i % 2 == 1)
    }
  }

  var marks = List<Footfall>(), last = self
  while not last.is_past_finish() {
    invariant last == if marks.is_empty() { self } else { marks[marks.size - 1] }

    last = last.next(stride)
    marks.push(last)
  }

  marks
}
