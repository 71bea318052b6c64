test "a report has a loss fraction and a round-trip time" {
  expect Report.parse(`{"loss_fraction": 0.125, "round_trip_ms": 340.5}`)
    == Report { loss_fraction: 0.125, round_trip_ms: 340.5 }
}

test "whole numbers, exponents and other fields are accepted" {
  expect Report.parse(`{"round_trip_ms": 0, "jitter": [1, {"a": null}], "loss_fraction": 1}`)
    == Report { loss_fraction: 1.0, round_trip_ms: 0.0 }
  expect Report.parse(`{"loss_fraction": 5e-2, "round_trip_ms": 1e30}`)
    == Report { loss_fraction: 0.05, round_trip_ms: 1e30 }
}

test "a field that's ignored may come twice" {
  expect Report.parse(`{"loss_fraction": 0, "round_trip_ms": 0, "hop": 1, "hop": 2}`) succeeds
}

test "anything else is malformed" {
  body = each(
    "",
    "null",
    "[0.5, 900]",
    "<html>Bad gateway</html>",
    `{}`,
    `{"loss_fraction": 0.5}`,
    `{"round_trip_ms": 900}`,
    `{"loss_fraction": null, "round_trip_ms": 900}`,
    `{"loss_fraction": "0.5", "round_trip_ms": 900}`,
    `{"loss_fraction": NaN, "round_trip_ms": 900}`,
    `{"loss_fraction": 0.5, "round_trip_ms": 900, "jitter": NaN}`,
    `{"loss_fraction": 1.01, "round_trip_ms": 900}`,
    `{"loss_fraction": -0.01, "round_trip_ms": 900}`,
    `{"loss_fraction": 0.5, "round_trip_ms": -1}`,
    `{"loss_fraction": 0.5, "round_trip_ms": 1e999}`,
    `{"loss_fraction": 0.5, "round_trip_ms": 900, "sequence": 1.5}`,
    `{"loss_fraction": 0.5, "round_trip_ms": 900, "sequence": "7"}`,
    `{"loss_fraction": 0.5, "round_trip_ms": 900, "sequence": 9223372036854775808}`,
    `{"loss_fraction": "NaN", "round_trip_ms": 900}`,
    `{"loss_fraction": 0.5, "round_trip_ms": "Infinity"}`,
    `{"loss_fraction": 0.5, "round_trip_ms": 90`,
    `{"loss_fraction": 0.5, "round_trip_ms": 900} and more`,
    `{"loss_fraction": 0.0, "loss_fraction": 0.5, "round_trip_ms": 900}`,
  )
  expect Report.parse(body) fails json.Error { .. }
}

test "every report reads back as it was written" (report: Report) {
  expect Report.parse(json.encode(report)) == report
}
