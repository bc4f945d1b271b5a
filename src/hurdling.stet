// How well a hurdle is cleared, and what that costs.
import ./course { Foot, stronger_leg }

// In millimeters a second.
pub type Speed = Int where 0 <= it <= 25_000

// Thousandths of the runner's speed.
pub type Loss = Int where 0 <= it <= 400

// Any slower, and the runner drops onto the bar from any distance.
pub const slowest_clearance = 4000

// How far outside the clean zone a takeoff can be, in millimeters, and still get over.
const scrape_margin = 500

const weaker_leg_loss = 60

pub table Clearance | loss: Loss {
  clean             | 0
  close             | 120
  stretched         | 120
  hit               | 320
}

// `distance` is in millimeters before the hurdle, and `lead` is the leg that goes over first.
pub data Takeoff { distance: Size, speed: Speed, lead: Foot }

// A faster runner has to leave the ground further out: 2.1 m at 9 m/s.
pub fn ideal_distance(speed: Speed) -> Int { 1200 + speed / 10 }

// How far the clean zone reaches on each side of the ideal distance.
fn tolerance(lead: Foot) -> Int {
  if lead == stronger_leg { 450 } else { 300 }
}

pub fn Takeoff.clearance(self) -> Clearance {
  miss = @distance - ideal_distance(@speed)
  excess = miss.abs() - tolerance(@lead)
  if @speed < slowest_clearance or excess > scrape_margin { return :hit }
  if excess <= 0 { :clean } else if miss < 0 { :close } else { :stretched }
}

pub fn Takeoff.loss(self) -> Loss {
  // Only a clean takeoff with the stronger leg leading is free, and one from 2.1 m at 9 m/s is.
  claim (result == 0) == (@clearance() == :clean and @lead == stronger_leg)
  claim if self == Takeoff { distance: 2100, speed: 9000, lead: :left } { result == 0 }

  // Arriving within 1.1 m costs speed, at any speed and on either leg.
  claim if @distance <= 1100 { result > 0 }

  @clearance().loss + if @lead == stronger_leg { 0 } else { weaker_leg_loss }
}

pub proof fn the_weaker_leg_always_costs_more(distance: Size, speed: Speed) {
  claim Takeoff { distance, speed, lead: :right }.loss()
    > Takeoff { distance, speed, lead: :left }.loss()
}

// Steering toward the ideal distance, from either side, is never punished.
pub proof fn nearer_the_ideal_never_costs_more(better: Takeoff, worse: Takeoff) {
  require better.speed == worse.speed and better.lead == worse.lead
  require worse.distance <= better.distance <= ideal_distance(better.speed)
    or worse.distance >= better.distance >= ideal_distance(better.speed)

  claim better.loss() <= worse.loss()
}
