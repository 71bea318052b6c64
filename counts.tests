import ./report { Milliseconds }

const thresholds = Thresholds { loss: 0.05, round_trip: 300ms }

fn after_report(
  loss: Count,
  round_trip: Count,
  fraction: Fraction,
  ms: Milliseconds,
) -> (Int, Int) {
  var counts = Counts { loss, round_trip }
  counts.add(Report { loss_fraction: fraction, round_trip_ms: ms }, thresholds)
  (counts.loss, counts.round_trip)
}

test "each count moves by its own reading" {
  expect after_report(2, 5, 0.5, 900.0) == (3, 6)
  expect after_report(2, 5, 0.0, 900.0) == (0, 6)
  expect after_report(2, 5, 0.5, 20.0) == (3, 0)
  expect after_report(2, 5, 0.0, 20.0) == (0, 0)
}

test "a reading at its threshold is acceptable, and one just above it isn't" {
  expect after_report(1, 1, 0.05, 300.0) == (0, 0)
  expect after_report(1, 1, 0.050001, 300.001) == (2, 2)
}

test "a tie is acceptable when the threshold isn't a whole number of milliseconds" {
  micros = each(1, 100, 1001, 4350, 300_100, 999_999)
  reading = "{micros / 1000}.{(micros % 1000).zero_pad(3)}".to_float() else panic("it's a number")
  var counts = Counts {}
  counts.add(
    Report { loss_fraction: 0.0, round_trip_ms: reading },
    Thresholds { loss: 0.0, round_trip: micros * 1us },
  )
  expect counts == Counts {}
}

test "both counts have to reach the window" {
  expect Counts { loss: 3, round_trip: 3 }.have_reached(3)
  expect Counts { loss: 9, round_trip: 3 }.have_reached(3)
  expect Counts { loss: 3, round_trip: 9 }.have_reached(3)
  expect not Counts { loss: 9, round_trip: 2 }.have_reached(3)
  expect not Counts { loss: 2, round_trip: 9 }.have_reached(3)
  expect not Counts {}.have_reached(1)
}
