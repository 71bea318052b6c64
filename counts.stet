// The rule that decides when a stream is halted. Nothing here waits or uses a port.

import ./report { Fraction, Report }

pub type RoundTrip = Duration where it >= 0s

// The worst readings that are still acceptable. A reading is excessive only if it's above these.
pub data Thresholds { loss: Fraction, round_trip: RoundTrip }

// A number of consecutive reports.
pub type Window = Int where it >= 1

// How many of the latest reports in a row had excessive loss, and how many had an excessive
// round-trip time.
pub data Counts { loss: Count = 0, round_trip: Count = 0 }

type Count = Int where it >= 0

fn Thresholds.round_trip_ms(self) -> F64 { F64(@round_trip.micros()) / 1000.0 }

// Each count goes by its own reading alone.
pub fn Counts.add(edit self, report: Report, thresholds: Thresholds) {
  @loss = if report.loss_fraction > thresholds.loss { @loss + 1 } else { 0 }
  @round_trip = if report.round_trip_ms > thresholds.round_trip_ms() { @round_trip + 1 } else { 0 }
}

pub fn Counts.have_reached(self, window: Window) -> Bool {
  @loss >= window and @round_trip >= window
}
