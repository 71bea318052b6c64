// A poll that brings no report changes neither count, and the polling goes on.

import breaker { Endpoints, Reply, Stream }
import sim
import ./helpers {
  Brittle, Buggy, FakePlayer, Player, bad, dials, endpoint, garbled, halting_dial, monitor_for,
  stream,
}

with breaker
with Player = FakePlayer {}

test "a poll with no usable report neither resets the counts nor adds to them" {
  gap = each(garbled, Reply.unreachable, Reply.silent, Reply.body(`{"loss_fraction": 0}`))
  expect halting_dial(3, [bad, gap, bad, gap, gap, gap, bad, bad]) == 7
}

test "bad reports on both sides of a day's outage are consecutive" {
  outage = List.filled(24 * 60, each(garbled, Reply.unreachable))
  Endpoints.script(endpoint("a"), [bad].list() + outage + [bad])
  expect monitor_for(48h, () => {
    _ = breaker.register(Stream { ..stream("a", 2), interval: 1m })
  })

  expect Player.halted == ["a"]
  expect dials("a") == outage.size + 2
}

test "a poll that panics neither resets the counts nor adds to them" {
  sim.allow_panics(2)
  Endpoints.script(endpoint("a"), [bad, :unreachable, :unreachable, bad, bad])
  with Endpoints = Brittle {} {
    expect monitor_for(1m, () => { _ = breaker.register(stream("a", 2)) })
  }

  expect Player.halted == ["a"]
  expect dials("a") == 4
}

test "polling goes on after a panic, even in the first poll" with Endpoints = Buggy {} {
  sim.allow_panics(3)
  expect not monitor_for(2.5s, () => { _ = breaker.register(stream("a", 1)) })
  expect sim.panic_count() == 3 and Player.halted.is_empty()
}
