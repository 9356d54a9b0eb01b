// How much change is worth reporting.

pub type Offset = Decimal(3) where it > 0, "must be more than 0"

pub type Percent = Decimal(4) where it >= 0, "can't be negative"

// Rounding the positions to millimeters can change a length by a few, so this can't be 0.
pub type Noise = Decimal(3) where it >= 0.01, "must be at least 0.01"

pub data Limits {
  offset: Offset = 1,     // in meters
  strain: Percent = 0.2,  // its units are parts per million
  noise: Noise = 0.1,     // in meters, so its units are millimeters
  slip: Offset = 0.5,     // in meters too
}

// Returns how far a length can change before that's unusual. Both are in meters.
pub fn Limits.usual_change(self, length: F64) -> F64 {
  F64(@noise.units) / 1000.0 + length * F64(@strain.units) / 1_000_000.0
}

expect Limits { strain: 1, noise: 0.25 }.usual_change(50.0) == 0.75
