import breaker { Endpoints, Reply, Stream, Thresholds, Window }
import sim
import ./helpers {
  FakePlayer, Player, bad, endpoint, garbled, good, lossy, monitor_for, slow, stream,
}

with breaker
with Player = FakePlayer {}

// Plays a script to one stream. Returns the number of the dial that halted it, counting from 1.
fn halting_dial(window: Window, replies: [Reply]) -> Int? {
  Endpoints.script(endpoint("a"), replies)
  has_ended = monitor_for(10m, () => { _ = breaker.register(stream("a", window)) })
  expect Player.halted.size == if has_ended { 1 } else { 0 }
  if has_ended { Endpoints.dial_count(endpoint("a")) } else { none }
}

test "a full window of bad reports halts the stream once, and ends the dialing" {
  expect halting_dial(3, [bad, bad, bad, bad, bad, bad, bad]) == 3
}

test "a second script for an endpoint goes on from the first" {
  Endpoints.script(endpoint("a"), [good, bad])
  expect halting_dial(2, [bad]) == 3
}

test "a window of one halts at the first bad report" {
  expect halting_dial(1, [good, lossy, slow, bad, bad]) == 4
}

test "bad moments that are shorter than the window don't halt it" {
  expect halting_dial(3, [bad, bad, each(good, lossy, slow), bad, bad, good]) is none
}

test "loss alone or round-trip time alone never halts it" {
  expect halting_dial(3, List.filled(20, each(lossy, slow))) is none
}

test "the count that's ahead waits for the other" {
  ahead = each(lossy, slow)
  expect halting_dial(3, [ahead, ahead, ahead, ahead, bad, bad, bad, bad]) == 7
}

test "each stream is judged by its own thresholds, to the microsecond" {
  limits: List<(Text, Thresholds)> = [
    ("strict", Thresholds { loss: 0.009, round_trip: 20_499us }),
    ("allows_loss", Thresholds { loss: 0.01, round_trip: 20_499us }),
    ("allows_delay", Thresholds { loss: 0.009, round_trip: 20_500us }),
    ("allows_any_delay", Thresholds { loss: 0.0, round_trip: forever }),
  ]
  _ = monitor_for(1m, () => {
    for (name, thresholds) in limits {
      Endpoints.script(endpoint(name), [:report(0.01, 20_500us)])
      _ = breaker.register(Stream { ..stream(name, 1), thresholds })
    }
  })

  expect Player.halted == ["strict"]
}

test "a poll with no usable report neither resets the counts nor adds to them" {
  gap = each(garbled, Reply.unreachable, Reply.silent, Reply.body(`{"loss_fraction": 0}`))
  expect halting_dial(3, [bad, gap, bad, gap, gap, gap, bad, bad]) == 7
}

test "bad reports on both sides of a day's outage are consecutive" {
  outage = List.filled(24 * 60, each(garbled, Reply.unreachable))
  Endpoints.script(endpoint("a"), [bad].list() + outage + [bad])
  expect monitor_for(48h, () => {
    _ = breaker.register(Stream { ..stream("a", 2), interval: 1m })
  })

  expect Player.halted == ["a"]
  expect Endpoints.dial_count(endpoint("a")) == outage.size + 2
}

// Wraps the scripted endpoints, as an importer's provider might, and panics if one is unreachable.
data Brittle {}

Brittle is Endpoints {
  fn fetch(self, url: Url) -> Endpoints.fetch {
    :body(body) = Endpoints.fetch(url) else panic("the provider's bug")
    :body(body)
  }
}

test "a poll that panics neither resets the counts nor adds to them" {
  sim.allow_panics(2)
  Endpoints.script(endpoint("a"), [bad, :unreachable, :unreachable, bad, bad])
  with Endpoints = Brittle {} {
    expect monitor_for(1m, () => { _ = breaker.register(stream("a", 2)) })
  }

  expect Player.halted == ["a"]
  expect Endpoints.dial_count(endpoint("a")) == 4
}

fn numbered(sequence: Int) -> Reply {
  :body("\{\"loss_fraction\": 0.5, \"round_trip_ms\": 900, \"sequence\": {sequence}}")
}

test "one bad report that's fetched again and again counts once" {
  expect halting_dial(2, [numbered(7), numbered(7), :unreachable, numbered(7)]) is none
}

test "numbered reports count whenever the number changes, even downward" {
  expect halting_dial(3, [7, 7, 8, 8, 8, 0, 1].map(numbered)) == 6
}

test "a report's number can be any 64-bit integer, and its neighbor is a new report" {
  number = each(Int.min_value(), -1, 1 << 32, 1 << 53, Int.max_value() - 1)
  expect halting_dial(2, [number, number, number + 1].map(numbered)) == 3
}

test "the first poll is at once, and the next ones follow the interval and the timeout" {
  Endpoints.script(endpoint("a"), [bad, :silent, bad])
  started = Clock.monotonic()
  expect monitor_for(1h, () => {
    _ = breaker.register(Stream { ..stream("a", 2), interval: 10s, timeout: 3s })
  })

  expect Clock.monotonic() - started == 23s
}

test "with no streams, there's nothing to wait for" {
  expect monitor_for(1s, () => {})
}
