// Which members of a channel are ready.

import breaker { Channel, Endpoints, Reply, Stream }
import tasks
import ./helpers {
  FakePlayer, Player, bad, bad_numbered, endpoint, garbled, good, good_numbered, lossy, monitor_for,
  slow, stream,
}

with breaker
with Player = FakePlayer {}

// Whether a lone member is ready after each of these replies. Its repeats are stale after 3 s.
fn readiness(replies: [Reply]) -> List<Bool> {
  Endpoints.script(endpoint("a"), replies)
  channel = Channel("news")
  var seen = List<Bool>()
  expect monitor_for(1m, () => {
    registration = breaker.register(Stream { ..stream("a", 9), stale_after: 3s }, channel)
    expect channel.ready().is_empty()
    for index, _ in replies {
      _ = tasks.sleep(if index == 0 { 500ms } else { 1s })
      seen.push(channel.ready() == ["a"])
    }

    registration.unregister()
    expect channel.ready().is_empty()
  })

  seen
}

test "a member is ready unless its last report had excessive loss" {
  expect readiness([good, bad, lossy, slow, bad, bad, good])
    == [true, false, false, true, false, false, true]
}

test "each member's loss goes by its own threshold" {
  for name in ["strict", "lenient"] { Endpoints.script(endpoint(name), [lossy]) }
  channel = Channel("news")
  _ = monitor_for(1s, () => {
    for (name, loss) in [("strict", 0.19), ("lenient", 0.2)] {
      thresholds = breaker.Thresholds { loss, round_trip: 300ms }
      _ = breaker.register(Stream { ..stream(name, 3), thresholds }, channel)
    }

    _ = tasks.sleep(500ms)
    expect channel.ready() == ["lenient"]
  })
}

test "an outage or nonsense makes a member unready" {
  expect readiness([:unreachable, good, :unreachable, good, garbled, good])
    == [false, true, false, true, false, true]
}

test "a repeat keeps a member ready, or makes it ready again, until it's stale" {
  seven = good_numbered(7)
  expect readiness([seven, :unreachable, seven, seven, good_numbered(8)])
    == [true, false, true, false, true]
}

test "a repeat of an old good report doesn't make a member ready" {
  expect readiness([good_numbered(1), bad_numbered(2), good_numbered(1)]) == [true, false, false]
}

test "a member stays ready until a silent poll has timed out" {
  Endpoints.script(endpoint("a"), [good, :silent])
  channel = Channel("news")
  _ = monitor_for(7s, () => {
    _ = breaker.register(stream("a", 3), channel)
    _ = tasks.sleep(5.9s)
    expect channel.ready() == ["a"]
    _ = tasks.sleep(200ms)
    expect channel.ready().is_empty()
  })
}

test "a channel names its own ready members, in the order of their registration" {
  Endpoints.script(endpoint("c"), [bad, bad, good])
  Endpoints.script(endpoint("b"), [good, bad, good])
  for name in ["a", "other", "alone"] { Endpoints.script(endpoint(name), List.filled(6, good)) }
  (channel, namesake) = (Channel("news"), Channel("news"))
  _ = monitor_for(3s, () => {
    for name in ["c", "a", "b", "a"] { _ = breaker.register(stream(name, 3), channel) }
    _ = breaker.register(stream("other", 3), namesake)
    _ = breaker.register(stream("alone", 3))
    _ = tasks.sleep(2.5s)
    expect channel.ready() == ["c", "a", "b", "a"] and namesake.ready() == ["other"]
  })
}
