// The reception report that a relay publishes.

import json { Json }

pub type Fraction = F64 where 0.0 <= it <= 1.0, "must be 0 to 1"
pub type Milliseconds = F64 where it >= 0.0 and it.is_finite(), "must be finite and not negative"

// Neither reading has a default, since a missing one would then pass for a good one.
pub data Report is Json {
  loss_fraction: Fraction,
  round_trip_ms: Milliseconds,
  sequence: Int? = none,  // differs from one report to the next, if the relay numbers them
}

// A report as it's sent. Read as an Int, a `sequence` couldn't have an exponent, and a long one
// could be in quotes.
data Sent is Json {
  loss_fraction: Fraction,
  round_trip_ms: Milliseconds,
  sequence: json.RawJson? = none,
}

// Skips any other fields that the relay sends.
pub fn Report.parse(body: [u8]) -> Report fails json.Error {
  // No other stream is polled during a parse, so every caller has to refuse a large body first.
  proved require body.size <= 262_144

  Sent { loss_fraction, round_trip_ms, sequence } = json.decode<Sent>(body)
  Report {
    loss_fraction,
    round_trip_ms,
    sequence: if sequence is some(raw) and raw.text() != "null" {
      exact_value(raw.text())
    } else {
      none
    },
  }
}

fn exact_value(sequence: Str) -> Int fails json.Error {
  number = json.Number.of(sequence) else fail bad_sequence("must be a whole number")
  json.Tree.number(number).root().decimal(Int.min_value(), Int.max_value(), places: 0) catch _ {
    is_in_range = number.float() is some(rounded) and rounded.abs() < F64(Int.max_value())
    fail bad_sequence(if is_in_range { "must be a whole number" } else { "is out of range" })
  }
}

fn bad_sequence(reason: LogLine) -> json.Error {
  json.Error { path: "sequence", reason }.with_logged_path("sequence")
}

// The latest reports that were counted for one registration, oldest first.
pub data Recent { reports: List<Report> = [] }

const max_recent = 64

pub fn Recent.add(edit self, report: Report) {
  @reports.push(report)
  if @reports.size > max_recent { @reports.remove(0) }
}

// Whether the relay hasn't published a new report, or a cache has served an old one. An earlier
// number with other readings is a new report, since a relay that restarts may count from the start.
pub fn Report.repeats(self, recent: Recent) -> Bool {
  @sequence is not none
    and (recent.reports.last()?.sequence == @sequence or recent.reports.has(self))
}
