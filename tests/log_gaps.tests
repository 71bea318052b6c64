// What the log says when a stream's reports stop and resume.

import breaker { Endpoints }
import sim
import system { FakeLog }
import ./helpers { Buggy, FakePlayer, Player, bad, endpoint, good, monitor_for, stream }

with breaker
with Player = FakePlayer {}, Log = FakeLog.new()

test "each gap in the reports is logged once as it begins, and once as it ends" {
  out_of_range = `{"loss_fraction": 50, "round_trip_ms": 20}`
  Endpoints.script(endpoint("a"), [:silent, :unreachable, good, good, :body(out_of_range), bad])
  expect monitor_for(1m, () => { _ = breaker.register(stream("a", 1)) })
  expect Log.lines == [
    "breaker: no reports for a: no answer within 5s",
    "breaker: reports for a have resumed",
    `breaker: no reports for a: malformed report: "loss_fraction": must be 0 to 1`,
    "breaker: reports for a have resumed",
  ]
}

test "an endpoint that's down from the start is logged once" {
  _ = monitor_for(1m, () => { _ = breaker.register(stream("a", 1)) })
  expect Log.lines == [`breaker: no reports for a: unreachable: "connection refused"`]
}

test "a poll that's canceled isn't blamed on the endpoint" {
  Endpoints.script(endpoint("a"), [:silent])
  _ = monitor_for(1s, () => { _ = breaker.register(stream("a", 1)) })
  expect Log.lines.is_empty()
}

test "a call that breaks is logged without its endpoint" {
  Endpoints.fetch.answer_next(:malformed)
  _ = monitor_for(1m, () => { _ = breaker.register(stream("a", 1)) })
  expect Log.lines == ["breaker: no reports for a: the call broke"]
}

test "a poll that panics is logged without its endpoint" with Endpoints = Buggy {} {
  sim.allow_panics(2)
  _ = monitor_for(1.5s, () => { _ = breaker.register(stream("a", 1)) })
  expect Log.lines == [`breaker: no reports for a: the poll was stopped: "the work panicked"`]
}
