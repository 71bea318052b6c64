// The rule that decides when a stream is halted. Nothing here waits or uses a port.

import ./report { Fraction, Report }

pub type RoundTrip = Duration where it >= 0s

// The worst readings that are still acceptable. A reading is excessive only if it's above these.
pub data Thresholds { loss: Fraction, round_trip: RoundTrip }

// A number of consecutive reports.
pub type Window = Int where it >= 1

// How many of the latest reports in a row had excessive loss, and how many had an excessive
// round-trip time.
pub data Counts { loss: Count = 0, round_trip: Count = 0 }

type Count = Int where it >= 0

fn Thresholds.round_trip_ms(self) -> F64 { F64(@round_trip.micros()) / 1000.0 }

// Each count goes by its own reading alone.
internal fn Counts.add(edit self, report: Report, thresholds: Thresholds) {
  claim @loss == if is_lossy(report, thresholds) { old @loss + 1 } else { 0 }
  claim @round_trip == if is_slow(report, thresholds) { old @round_trip + 1 } else { 0 }

  @loss = if report.loss_fraction > thresholds.loss { @loss + 1 } else { 0 }
  @round_trip = if report.round_trip_ms > thresholds.round_trip_ms() { @round_trip + 1 } else { 0 }
}

internal fn Counts.have_reached(self, window: Window) -> Bool {
  @loss >= window and @round_trip >= window
}

// What the counts would be if only this many of the latest reports had been counted.
internal fn Counts.of_latest(self, reports: Size) -> Counts {
  Counts { loss: min(@loss, reports), round_trip: min(@round_trip, reports) }
}

// The rest is the spec in its own words, for the claims. It shares no code with the above.

spec fn is_lossy(report: Report, thresholds: Thresholds) -> Bool {
  report.loss_fraction > thresholds.loss
}

spec fn is_slow(report: Report, thresholds: Thresholds) -> Bool {
  report.round_trip_ms > F64(thresholds.round_trip.micros()) / 1000.0
}

// Whether there's a full window of reports, and each of those was bad in both ways.
pub spec fn is_degraded(reports: [Report], thresholds: Thresholds, window: Int) -> Bool {
  reports.size >= window and every i in reports.size - window..reports.size {
    is_lossy(reports[i], thresholds) and is_slow(reports[i], thresholds)
  }
}

// Whether each count reaches back exactly to the last report that was acceptable in its way.
internal spec fn Counts.describe(self, reports: [Report], thresholds: Thresholds) -> Bool {
  size = reports.size
  @loss <= size
    and @round_trip <= size
    and every i in size - @loss..size { is_lossy(reports[i], thresholds) }
    and every i in size - @round_trip..size { is_slow(reports[i], thresholds) }
    and (@loss == size or not is_lossy(reports[size - @loss - 1], thresholds))
    and (@round_trip == size or not is_slow(reports[size - @round_trip - 1], thresholds))
}

// So a cleared stream has the counts of one that has only had the reports since, and they reach its
// window just when those end with a full bad one.
pub proof fn counts_start_afresh(
  streaks: Counts,
  reports: [Report],
  since: Size,
  thresholds: Thresholds,
  window: Window,
) {
  require streaks.describe(reports, thresholds), since <= reports.size

  spec fresh = reports[reports.size - since..]

  claim streaks.of_latest(since).describe(fresh, thresholds)
  claim is_degraded(fresh, thresholds, window) == (since >= window and streaks.have_reached(window))
}

// So the registry can tell from the streaks, which no clear changes, whether the last counted
// report had excessive loss.
pub proof fn loss_streak_shows_last_report(
  streaks: Counts,
  reports: [Report],
  thresholds: Thresholds,
) {
  require streaks.describe(reports, thresholds), reports.size > 0

  claim (streaks.loss > 0) == is_lossy(reports[reports.size - 1], thresholds)
}
