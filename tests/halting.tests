// When a stream with no channel is polled and halted.

import breaker { Endpoints, Stream, Thresholds }
import ./helpers {
  FakePlayer, Player, bad, endpoint, good, halting_dial, lossy, monitor_for, slow, stream,
}

with breaker
with Player = FakePlayer {}

test "a full window of bad reports halts the stream once, and ends the dialing" {
  expect halting_dial(3, [bad, bad, bad, bad, bad, bad, bad]) == 3
}

test "a second script for an endpoint goes on from the first" {
  Endpoints.script(endpoint("a"), [good, bad])
  expect halting_dial(2, [bad]) == 3
}

test "a window of one halts at the first bad report" {
  expect halting_dial(1, [good, lossy, slow, bad, bad]) == 4
}

test "bad moments that are shorter than the window don't halt it" {
  expect halting_dial(3, [bad, bad, each(good, lossy, slow), bad, bad, good]) is none
}

test "loss alone or round-trip time alone never halts it" {
  expect halting_dial(3, List.filled(20, each(lossy, slow))) is none
}

test "the count that's ahead waits for the other" {
  ahead = each(lossy, slow)
  expect halting_dial(3, [ahead, ahead, ahead, ahead, bad, bad, bad, bad]) == 7
}

test "each stream is judged by its own thresholds, to the microsecond" {
  limits: List<(Text, Thresholds)> = [
    ("strict", Thresholds { loss: 0.009, round_trip: 20_499us }),
    ("allows_loss", Thresholds { loss: 0.01, round_trip: 20_499us }),
    ("allows_delay", Thresholds { loss: 0.009, round_trip: 20_500us }),
    ("allows_any_delay", Thresholds { loss: 0.0, round_trip: forever }),
  ]
  _ = monitor_for(1m, () => {
    for (name, thresholds) in limits {
      Endpoints.script(endpoint(name), [:report(0.01, 20_500us)])
      _ = breaker.register(Stream { ..stream(name, 1), thresholds })
    }
  })

  expect Player.halted == ["strict"]
}

test "the first poll is at once, and the next ones follow the interval and the timeout" {
  Endpoints.script(endpoint("a"), [bad, :silent, bad])
  started = Clock.monotonic()
  expect monitor_for(1h, () => {
    _ = breaker.register(Stream { ..stream("a", 2), interval: 10s, timeout: 3s })
  })

  expect Clock.monotonic() - started == 23s
}

test "with no streams, there's nothing to wait for" {
  expect monitor_for(1s, () => {})
}
