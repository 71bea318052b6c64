// A report's `sequence` goes by its exact value, however it's written.

import breaker { Endpoints, Reply }
import system { FakeLog }
import ./helpers { FakePlayer, Player, bad, dials, endpoint, monitor_for, stream }

with breaker
with Player = FakePlayer {}, Log = FakeLog.new()

fn bad_written(sequence: Str) -> Reply {
  :body("\{\"loss_fraction\": 0.2, \"round_trip_ms\": 800, \"sequence\": {sequence}}")
}

fn expect_halt_at_last(sequences: [Str]) {
  Endpoints.script(endpoint("a"), sequences.map(bad_written))
  expect monitor_for(1m, () => { _ = breaker.register(stream("a", 3)) })
  expect Player.halted == ["a"] and dials("a") == sequences.size
  expect Log.lines.is_empty()
}

test "reports that are numbered with an exponent are counted" {
  expect_halt_at_last(
    each(
      ["1.0000001E7", "1.0000002E7", "1.0000003E7"],
      ["1e3", "2e3", "3e3"],
      ["9.007199254740992e15", "9.007199254740993e15", "9.007199254740994e15"],
    )
  )
}

test "a repeat is a repeat, however its number is written" {
  expect_halt_at_last(["1.0000001E7", "10000001", "100000020e-1", "1.0000003e+7"])
}

test "a number that isn't whole, doesn't fit or is in quotes is malformed, and holds up no other" {
  sequence = each("15e-1", "1e19", "1e999999999", `"7"`, `"1e3"`, `"9007199254740993"`)
  Endpoints.script(endpoint("a"), List.filled(3, bad_written(sequence)))
  Endpoints.script(endpoint("b"), [bad, bad, bad])
  _ = monitor_for(2.5s, () => {
    for (name, window) in [("a", 1), ("b", 3)] { _ = breaker.register(stream(name, window)) }
  })

  expect Player.halted == ["b"] and Log.lines.size == 1
  expect Log.lines[0].starts_with(`breaker: no reports for a: malformed report: "sequence": `)
}
