// The reception report that a relay publishes.

pub type Fraction = F64 where 0.0 <= it <= 1.0
pub type Milliseconds = F64 where it >= 0.0 and it.is_finite()

pub data Report { loss_fraction: Fraction, round_trip_ms: Milliseconds }
