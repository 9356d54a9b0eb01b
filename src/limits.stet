// How much change is worth reporting.

pub type Offset = Decimal(3) where it > 0, "must be more than 0"

pub data Limits {
  offset: Offset = 1,  // in meters
}
