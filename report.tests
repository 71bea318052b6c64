test "a report has a loss fraction and a round-trip time" {
  expect Report.parse(`{"loss_fraction": 0.125, "round_trip_ms": 340.5}`)
    == Report { loss_fraction: 0.125, round_trip_ms: 340.5 }
}

test "whole numbers, exponents and other fields are accepted" {
  expect Report.parse(`{"round_trip_ms": 0, "jitter": [1, {"a": null}], "loss_fraction": 1}`)
    == Report { loss_fraction: 1.0, round_trip_ms: 0.0 }
  expect Report.parse(`{"loss_fraction": 5e-2, "round_trip_ms": 1e30}`)
    == Report { loss_fraction: 0.05, round_trip_ms: 1e30 }
}

test "a field that's ignored may come twice" {
  expect Report.parse(`{"loss_fraction": 0, "round_trip_ms": 0, "hop": 1, "hop": 2}`) succeeds
}

test "anything else is malformed" {
  body = each(
    "",
    "null",
    "[0.5, 900]",
    "<html>Bad gateway</html>",
    `{}`,
    `{"loss_fraction": 0.5}`,
    `{"round_trip_ms": 900}`,
    `{"loss_fraction": null, "round_trip_ms": 900}`,
    `{"loss_fraction": "0.5", "round_trip_ms": 900}`,
    `{"loss_fraction": NaN, "round_trip_ms": 900}`,
    `{"loss_fraction": 0.5, "round_trip_ms": 900, "jitter": NaN}`,
    `{"loss_fraction": 1.01, "round_trip_ms": 900}`,
    `{"loss_fraction": -0.01, "round_trip_ms": 900}`,
    `{"loss_fraction": 0.5, "round_trip_ms": -1}`,
    `{"loss_fraction": 0.5, "round_trip_ms": 1e999}`,
    `{"loss_fraction": 0.5, "round_trip_ms": 900, "sequence": 1.5}`,
    `{"loss_fraction": 0.5, "round_trip_ms": 900, "sequence": "7"}`,
    `{"loss_fraction": 0.5, "round_trip_ms": 900, "sequence": 9223372036854775808}`,
    `{"loss_fraction": "NaN", "round_trip_ms": 900}`,
    `{"loss_fraction": 0.5, "round_trip_ms": "Infinity"}`,
    `{"loss_fraction": 0.5, "round_trip_ms": 90`,
    `{"loss_fraction": 0.5, "round_trip_ms": 900} and more`,
    `{"loss_fraction": 0.0, "loss_fraction": 0.5, "round_trip_ms": 900}`,
  )
  expect Report.parse(body) fails json.Error { .. }
}

test "every report reads back as it was written" (report: Report) {
  expect Report.parse(json.encode(report)) == report
}

fn with_sequence(written: Str) -> Text {
  "\{\"loss_fraction\": 0.5, \"round_trip_ms\": 900, \"sequence\": {written} }"
}

type Few = Int where 0 <= it <= 25
data Spelling { zeros: Few, places: Few, is_capital: Bool, has_plus: Bool, exponent_zeros: Few }

// Writes `digits` times ten to this power, with zeros added and the point moved to make up for it.
fn Spelling.write(self, digits: Str, power: Int) -> Text {
  sign = if digits.starts_with("-") { "-" } else { "" }
  padded = (digits.trim_prefix("-") + "0".repeat(@zeros)).pad_start(@places + 1, '0')
  (whole, fraction) = (padded[..padded.size - @places], padded[padded.size - @places..])
  exponent = power - @zeros + @places
  var text = sign + if digits == "0" { "0" } else { whole }
  if @places > 0 { text += ".{fraction}" }
  if exponent == 0 and @exponent_zeros == 0 { return text }

  text += if @is_capital { "E" } else { "e" }
  text += if exponent < 0 { "-" } else if @has_plus { "+" } else { "" }
  text + "0".repeat(@exponent_zeros) + "{exponent.abs()}"
}

test "a whole sequence is read exactly, however it's written" (number: Int, spelling: Spelling) {
  expect Report.parse(with_sequence(spelling.write("{number}", 0))).sequence == number
}

test "a sequence with a fraction, or in quotes, is malformed however it's written" (
  number: Int,
  spelling: Spelling,
  zeros: Few,
) {
  whole = spelling.write("{number}", 0)
  expect Report.parse(with_sequence("\"{whole}\"")) fails json.Error { path: "sequence", .. }
  if number == 0 { return }

  inexact = spelling.write("{number}" + "0".repeat(zeros) + "1", -zeros - 1)
  expect Report.parse(with_sequence(inexact)) fails json.Error { path: "sequence", .. }
}

test "a sequence has to fit in 64 bits, however it's written" (spelling: Spelling) {
  for number in [Int.min_value(), Int.max_value()] {
    expect Report.parse(with_sequence(spelling.write("{number}", 0))).sequence == number
  }

  for digits in ["-9223372036854775809", "9223372036854775808", "18446744073709551617"] {
    expect Report.parse(with_sequence(spelling.write(digits, 0))) fails json.Error {
      path: "sequence",
      ..,
    }
  }
}

test "a sequence may be as long as the body allows, in its digits or its exponent" {
  (zeros, nines) = ("0".repeat(262_000), "9".repeat(262_000))
  for (written, number) in [
    ("7{zeros}e-262000", 7),
    ("0.{zeros}7e262001", 7),
    ("7e{zeros}1", 70),
    ("-0e{nines}", 0),
  ] {
    expect Report.parse(with_sequence(written)).sequence == number
  }

  for written in [nines, "1e{nines}", "1e-{nines}", "1.{zeros}1", "1e18446744073709551617"] {
    expect Report.parse(with_sequence(written)) fails json.Error { path: "sequence", .. }
  }
}

test "the log is told what's wrong with a sequence" {
  (written, reason) = each(
    ("15e-1", "must be a whole number"),
    (`"7"`, "must be a whole number"),
    ("[7]", "must be a whole number"),
    ("-9223372036854775809", "is out of range"),
    ("1e19", "is out of range"),
    ("1e999999999", "is out of range"),
  )
  told = { "{Report.parse(with_sequence(written))}" } catch e { "{e}" }
  expect told == "\"sequence\": {reason}"
}

test "a sequence may be null, but can't be given twice" {
  expect Report.parse(with_sequence("null")).sequence is none
  expect Report.parse(
    with_sequence(each(`1, "sequence": 1`, `null, "sequence": 1`))
  ) fails json.Error { .. }
}
