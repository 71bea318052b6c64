import breaker { Endpoints, Reply, Stream, Thresholds, Window }
import sim
import ./helpers {
  Brittle, FakePlayer, Player, bad, bad_numbered, dials, endpoint, garbled, good, good_numbered,
  lossy, monitor_for, numbered, slow, stream,
}

with breaker
with Player = FakePlayer {}

// Plays a script to one stream. Returns the number of the dial that halted it, counting from 1.
fn halting_dial(window: Window, replies: [Reply]) -> Int? {
  Endpoints.script(endpoint("a"), replies)
  has_ended = monitor_for(10m, () => { _ = breaker.register(stream("a", window)) })
  expect Player.halted.size == if has_ended { 1 } else { 0 }
  if has_ended { dials("a") } else { none }
}

test "a full window of bad reports halts the stream once, and ends the dialing" {
  expect halting_dial(3, [bad, bad, bad, bad, bad, bad, bad]) == 3
}

test "a second script for an endpoint goes on from the first" {
  Endpoints.script(endpoint("a"), [good, bad])
  expect halting_dial(2, [bad]) == 3
}

test "a window of one halts at the first bad report" {
  expect halting_dial(1, [good, lossy, slow, bad, bad]) == 4
}

test "bad moments that are shorter than the window don't halt it" {
  expect halting_dial(3, [bad, bad, each(good, lossy, slow), bad, bad, good]) is none
}

test "loss alone or round-trip time alone never halts it" {
  expect halting_dial(3, List.filled(20, each(lossy, slow))) is none
}

test "the count that's ahead waits for the other" {
  ahead = each(lossy, slow)
  expect halting_dial(3, [ahead, ahead, ahead, ahead, bad, bad, bad, bad]) == 7
}

test "each stream is judged by its own thresholds, to the microsecond" {
  limits: List<(Text, Thresholds)> = [
    ("strict", Thresholds { loss: 0.009, round_trip: 20_499us }),
    ("allows_loss", Thresholds { loss: 0.01, round_trip: 20_499us }),
    ("allows_delay", Thresholds { loss: 0.009, round_trip: 20_500us }),
    ("allows_any_delay", Thresholds { loss: 0.0, round_trip: forever }),
  ]
  _ = monitor_for(1m, () => {
    for (name, thresholds) in limits {
      Endpoints.script(endpoint(name), [:report(0.01, 20_500us)])
      _ = breaker.register(Stream { ..stream(name, 1), thresholds })
    }
  })

  expect Player.halted == ["strict"]
}

test "a poll with no usable report neither resets the counts nor adds to them" {
  gap = each(garbled, Reply.unreachable, Reply.silent, Reply.body(`{"loss_fraction": 0}`))
  expect halting_dial(3, [bad, gap, bad, gap, gap, gap, bad, bad]) == 7
}

test "bad reports on both sides of a day's outage are consecutive" {
  outage = List.filled(24 * 60, each(garbled, Reply.unreachable))
  Endpoints.script(endpoint("a"), [bad].list() + outage + [bad])
  expect monitor_for(48h, () => {
    _ = breaker.register(Stream { ..stream("a", 2), interval: 1m })
  })

  expect Player.halted == ["a"]
  expect dials("a") == outage.size + 2
}

test "a poll that panics neither resets the counts nor adds to them" {
  sim.allow_panics(2)
  Endpoints.script(endpoint("a"), [bad, :unreachable, :unreachable, bad, bad])
  with Endpoints = Brittle {} {
    expect monitor_for(1m, () => { _ = breaker.register(stream("a", 2)) })
  }

  expect Player.halted == ["a"]
  expect dials("a") == 4
}

test "one bad report that's fetched again and again counts once" {
  report = bad_numbered(7)
  expect halting_dial(2, [report, report, :unreachable, report]) is none
}

test "a report with a new number counts, even if that's lower" {
  expect halting_dial(3, [7, 7, 8, 8, 8, 0, 1].map(bad_numbered)) == 6
}

test "a report's number can be any 64-bit integer, and its neighbor is a new report" {
  number = each(Int.min_value(), -1, 1 << 32, 1 << 53, Int.max_value() - 1)
  expect halting_dial(2, [number, number, number + 1].map(bad_numbered)) == 3
}

test "two caches that take turns don't fill a window with two reports" {
  expect halting_dial(5, [7, 8, 7, 8, 7, 8, 9, 10, 11].map(bad_numbered)) == 9
}

test "a cache that's stuck on a good report doesn't keep a degraded stream on the air" {
  replies = [2, 3, 4].flat_map(number => [good_numbered(1), bad_numbered(number)])
  expect halting_dial(3, replies) == 6
}

test "a restarted relay is heard, though it uses the same numbers again" {
  expect halting_dial(3, [1, 2, 3].map(good_numbered) + [1, 2, 3].map(bad_numbered)) == 6
}

test "an earlier number is a new report if either reading differs" {
  changed = each(numbered(1, 0.21, 800.0), numbered(1, 0.2, 800.5))
  expect halting_dial(3, [bad_numbered(1), bad_numbered(2), changed]) == 3
}

test "the last counted number is a repeat whatever its readings" {
  expect halting_dial(2, [bad_numbered(1), good_numbered(1), bad_numbered(2)]) == 3
}

test "readings are compared as numbers, however they're written" {
  again: Reply = :body(`{"sequence": 1, "round_trip_ms": 2e1, "loss_fraction": -0.0, "via": "b"}`)
  expect halting_dial(2, [good_numbered(1), bad_numbered(2), again, bad_numbered(3)]) == 4
}

fn bad_reports_up_to(last: Int) -> List<Reply> { List.filled_by(last, i => bad_numbered(i + 1)) }

test "the 64th last counted report is still a repeat" {
  expect halting_dial(65, bad_reports_up_to(64) + [1, 65].map(bad_numbered)) == 66
}

test "the 65th last counted report is too far back, and counts again" {
  expect halting_dial(66, bad_reports_up_to(65) + [bad_numbered(1)]) == 66
}

test "reports with no number are among the last 64 too" {
  (between, window) = each((63, 65), (64, 66))
  replies = [bad_numbered(1)].list() + List.filled(between, bad) + [bad_numbered(1), bad, bad]
  expect halting_dial(window, replies) == 66
}

test "repeats and gaps don't push a report out of the last 64" {
  filler = List.filled(100, each(bad_numbered(2), garbled))
  expect halting_dial(3, bad_reports_up_to(2) + filler + [1, 3].map(bad_numbered)) == 104
}

test "the first poll is at once, and the next ones follow the interval and the timeout" {
  Endpoints.script(endpoint("a"), [bad, :silent, bad])
  started = Clock.monotonic()
  expect monitor_for(1h, () => {
    _ = breaker.register(Stream { ..stream("a", 2), interval: 10s, timeout: 3s })
  })

  expect Clock.monotonic() - started == 23s
}

test "with no streams, there's nothing to wait for" {
  expect monitor_for(1s, () => {})
}
