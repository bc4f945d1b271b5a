// What sets the length of a stride: cadence, effort, tiredness and momentum.
import ./course { Stride }
import ./hurdling { Speed, Takeoff }

// The milliseconds from one tap to the next, averaged over the last few.
pub type Cadence = Int where quickest_cadence <= it <= slowest_cadence
pub const quickest_cadence = 120
const slowest_cadence = 700

// About 3.6 taps a second. Strides and their costs are given for this cadence.
pub const natural_cadence = 280

// Tapping any slower than this doesn't lengthen the stride.
const full_stretch_cadence = 300

// A longer wait between taps is a break in the running, which loses momentum.
pub const longest_flight = 450

pub const full_energy = 10_000
pub type Energy = Int where 0 <= it <= full_energy

// In thousandths of full flight. It's below `standing_momentum` only for the stride after a fault.
type Momentum = Int where 330 <= it <= 1000
const standing_momentum = 550

// `reach` is a fresh stride in millimeters, and `cost` is the energy that it takes.
pub table Effort | reach: Int | cost: Int {
  easy           | 2400       | 42
  steady         | 2530       | 51
  hard           | 2650       | 63
}

pub fn Effort.harder(self) -> Effort {
  if self is :easy { :steady } else { :hard }
}

pub fn Effort.easier(self) -> Effort {
  if self is :hard { :steady } else { :easy }
}

pub data Legs {
  cadence: Cadence = natural_cadence,
  effort: Effort = :steady,
  energy: Energy = full_energy,
  momentum: Momentum = standing_momentum,
}

type Thousandths = Int where 0 <= it <= 1040

// Slowing down stretches a stride by 4% at most. Past four taps a second it shrinks as fast as the
// taps quicken, so mashing adds no speed.
fn share_at_cadence(cadence: Cadence) -> Thousandths {
  if cadence < 250 {
    940 * cadence / 250
  } else {
    1000 + 2 * (min(cadence, full_stretch_cadence) - natural_cadence)
  }
}

// A stride shortens steadily, and then sharply as the last of the energy goes.
fn share_with_energy(energy: Energy) -> Thousandths {
  spent = (full_energy - energy) / 10
  1000 - 150 * spent / 1000 - 90 * spent * spent * spent / 1_000_000_000
}

// This isn't stored, so it can never lag behind a change of effort.
pub fn Legs.stride(self) -> Stride {
  // Empty legs have nothing extra to give.
  effort = if @energy == 0 { Effort.easy } else { @effort }
  effort.reach * share_with_energy(@energy) * share_at_cadence(@cadence) * @momentum / 1_000_000_000
}

pub fn Legs.speed(self) -> Speed { @stride() * 1000 / @cadence }

// The taps are so far apart that each one is a stop.
pub fn Legs.is_stopping(self) -> Bool { @cadence > longest_flight }

// The stride is still growing quickly, out of the blocks or after a fault.
pub fn Legs.is_gathering_speed(self) -> Bool {
  // Keeping to the present cadence really does gain momentum.
  claim if result { @after_step(@cadence).momentum > @momentum }

  @momentum < 940 and not @is_stopping()
}

pub fn Legs.is_at_full_stretch(self) -> Bool { @cadence >= full_stretch_cadence }

// Follows a footfall that came `step_time` milliseconds after the one before it.
fn Legs.keep_time(edit self, step_time: Size) {
  @cadence = (2 * @cadence + step_time.clamp(quickest_cadence, slowest_cadence)) / 3
  if step_time > longest_flight {
    @momentum = max(@momentum - (step_time - longest_flight) / 2, standing_momentum)
  }
}

// The legs after any step, before a hurdle has had its say. `step_time` is the milliseconds since
// the last footfall, or none out of the blocks.
pub fn Legs.after_step(self, step_time: Size?) -> Legs {
  claim result.energy < @energy or result.energy == 0

  // A quick step costs more than a slow one, though it's shorter.
  cost = @effort.cost * natural_cadence * natural_cadence / (@cadence * @cadence)
  regained = max(@momentum + (1000 - @momentum).ceil_div(5), standing_momentum)
  var after = Legs { ..self, energy: max(@energy - cost, 0), momentum: regained }
  if step_time is some(ms) { after.keep_time(ms) }
  after
}

// Pays for a hurdle. This comes after the step's timing, and has no floor, so that the loss can't
// be hidden in the one from a long wait.
pub fn Legs.land_from(edit self, takeoff: Takeoff) {
  proved require @momentum >= standing_momentum

  claim @energy <= old @energy and @momentum <= 1000 - takeoff.loss()
  claim if takeoff.loss() == 0 { self == old self } else { @speed() < (old self).speed() }
  claim @cadence == old @cadence and (takeoff.loss() == 0 or @stride() < (old self).stride())

  loss = takeoff.loss()
  @energy = max(@energy - loss / 2, 0)
  proof tiring_never_lengthens_the_stride(old self, @energy)
  spec tired = self
  @momentum = @momentum * (1000 - loss) / 1000
  prove loss == 0 or @momentum <= tired.momentum - 30
  prove loss == 0 or @stride() < tired.stride()
}

pub proof fn tiring_never_lengthens_the_stride(legs: Legs, energy: Energy) {
  require energy <= legs.energy

  claim Legs { ..legs, energy }.stride() <= legs.stride()

  prove share_with_energy(energy) <= share_with_energy(legs.energy)
}

pub proof fn quicker_taps_never_lengthen_the_stride(legs: Legs, cadence: Cadence) {
  require cadence <= legs.cadence

  claim Legs { ..legs, cadence }.stride() <= legs.stride()
}

pub proof fn more_effort_never_shortens_the_stride(legs: Legs) {
  claim Legs { ..legs, effort: legs.effort.harder() }.stride() >= legs.stride()
}

pub proof fn effort_counts_until_the_legs_are_empty(legs: Legs) {
  require legs.energy > 0

  claim Legs { ..legs, effort: :easy }.stride() < Legs { ..legs, effort: :steady }.stride()
  claim Legs { ..legs, effort: :steady }.stride() < Legs { ..legs, effort: :hard }.stride()
}

pub proof fn less_effort_never_lengthens_the_stride(legs: Legs) {
  claim Legs { ..legs, effort: legs.effort.easier() }.stride() <= legs.stride()
}

// A step of over 450 ms is a stop, and not a slower cadence.
pub proof fn an_earlier_footfall_never_lengthens_the_next_stride(
  legs: Legs,
  short: Size,
  long: Size,
) {
  require short <= long <= 450

  claim legs.after_step(short).stride() <= legs.after_step(long).stride()

  quicker_taps_never_lengthen_the_stride(legs.after_step(long), legs.after_step(short).cadence)
}
