// Landed weights, and how they convert to the whole weight that quota is counted in.
import json { Json }

// The upper limit is far above any boat's quota, and keeps every sum from overflowing.
pub type Kg = Int where 0 <= it <= 100_000_000, "must be whole kilograms, from 0 to 100,000,000"

// Iceland prints a gutting factor as a yield to divide by, such as 0.84. Others print one to
// multiply by, such as 1.19. A fish never gains weight by being gutted, so either can be entered.
pub type Factor = Decimal(3) where 0.25 <= it <= 4, "must be from 0.25 to 4"

// How fish come ashore.
pub type Condition = gutted | whole

// What one trip landed of one species.
pub data Landed { gutted: Kg = 0, whole: Kg = 0 }
pub Landed is Json

pub fn divides(factor: Factor) -> Bool { factor < 1 }

// Returns what gutted fish weighed when whole, to the nearest kilogram. A half rounds up.
pub fn whole_weight(gutted: Kg, factor: Factor) -> Int {
  claim if factor < 1 {
    -factor.units < 2 * (result * factor.units - gutted * 1000) <= factor.units
  } else {
    -1000 < 2 * (result * 1000 - gutted * factor.units) <= 1000
  }

  // Gutting at sea never makes a catch count for less than it weighed on the quay.
  claim result >= gutted

  if divides(factor) {
    (gutted * 2000 + factor.units) / (2 * factor.units)
  } else {
    (gutted * factor.units + 500) / 1000
  }
}

// Returns the quota that a landing uses.
pub fn Landed.charge(self, factor: Factor) -> Int {
  claim result == @whole + whole_weight(@gutted, factor)
  claim result >= @whole + @gutted

  @whole + whole_weight(@gutted, factor)
}

pub fn Landed.is_empty(self) -> Bool { @gutted == 0 and @whole == 0 }
