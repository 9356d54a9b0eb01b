// How much change is worth reporting.

pub type Offset = Decimal(3) where it > 0, "must be more than 0"

pub type Percent = Decimal(4) where it >= 0, "can't be negative"

// Rounding the positions to millimeters can change a length by a few, so this can't be 0.
pub type Noise = Decimal(3) where it >= 0.01, "must be at least 0.01"

pub data Limits {
  offset: Offset = 1,     // in meters
  strain: Percent = 0.2,  // its units are parts per million
  noise: Noise = 0.1,     // in meters, so its units are millimeters
}
