// Each registration stands alone, even if another has the same endpoint or the same stream.

import breaker { Channel, Endpoints, Stream }
import system { FakeLog }
import tasks
import ./helpers {
  FakePlayer, Player, bad, bad_numbered, dials, endpoint, good, monitor_for, script, status, stream,
}

with breaker
with Player = FakePlayer {}, Log = FakeLog.new()

test "each stream has its own counts, window and handler" {
  Endpoints.script(endpoint("a"), [bad, bad, bad, bad])
  Endpoints.script(endpoint("b"), [bad, good, bad, good])
  Endpoints.script(endpoint("c"), [bad, bad, bad, bad])
  expect not monitor_for(9.5s, () => {
    for (name, window) in [("a", 3), ("b", 2), ("c", 2)] {
      _ = breaker.register(stream(name, window))
    }
  })

  expect Player.halted == ["c", "a"]
  expect ["a", "b", "c"].map(name => dials(name)) == [3, 10, 2]
}

test "a stream outlasts the deadline of the code that registered it" {
  Endpoints.script(endpoint("a"), [bad, bad, bad])
  expect monitor_for(1m, () => {
    _ = tasks.limit_waits(100ms, () => breaker.register(stream("a", 3)))
  })

  expect Player.halted == ["a"]
}

fn on_shared_endpoint(name: Str, window: breaker.Window) -> Stream {
  Stream { ..stream(name, window), endpoint: endpoint("shared") }
}

test "two streams that poll one endpoint at the same moments each fill their own window" {
  Endpoints.script(endpoint("shared"), List.filled(20, bad))
  simulate(only: [], () => breaker.monitor(() => {
    _ = breaker.register(on_shared_endpoint("a", 2))
    _ = breaker.register(on_shared_endpoint("b", 5))
  }))

  expect Player.halted.sorted() == ["a", "b"]
  expect dials("shared") == 7
}

test "one stream's report doesn't move the counts of another on the same endpoint" {
  Endpoints.script(endpoint("shared"), [bad, good, bad, good, bad, good, good])
  expect not monitor_for(4s, () => {
    _ = breaker.register(on_shared_endpoint("a", 3))
    _ = tasks.sleep(500ms)  // So they take turns.
    _ = breaker.register(on_shared_endpoint("b", 2))
  })

  expect Player.halted == ["a"]
  expect dials("shared") == 7
}

test "unregistering one of two identical streams leaves the other" {
  Endpoints.script(endpoint("a"), List.filled(20, bad))
  expect monitor_for(1m, () => {
    registrations = List.filled_by(2, _ => breaker.register(stream("a", 3)))
    _ = tasks.sleep(500ms)
    registrations[each(0, 1)].unregister()
  })

  expect Player.halted == ["a"]
  expect dials("a") == 4
}

test "a halted stream that's registered again starts from zero, and can be halted again" {
  Endpoints.script(endpoint("a"), List.filled(20, bad))
  expect monitor_for(1m, () => {
    first = breaker.register(stream("a", 3))
    _ = tasks.sleep(10s)
    _ = breaker.register(stream("a", 3))
    first.unregister()  // That one is over, so this does nothing.
    _ = tasks.sleep(1.5s)
    expect Player.halted == ["a"]
  })

  expect Player.halted == ["a", "a"]
  expect dials("a") == 6
}

test "a halted member that's registered again is a new member, and comes last in its channel" {
  script("main", [(3, bad), (20, good)])
  script("backup", [(20, good)])
  news = Channel("news")
  _ = monitor_for(5s, () => {
    first = breaker.register(stream("main", 3), news)
    _ = tasks.sleep(500ms)
    _ = breaker.register(stream("backup", 3), news)
    _ = tasks.sleep(1499ms)
    expect Player.halted.is_empty()
    _ = tasks.sleep(2ms)
    expect Player.halted == ["main"]
    _ = tasks.sleep(1999ms)
    second = breaker.register(stream("main", 3), news)
    _ = tasks.sleep(200ms)
    expect news.ready() == ["backup", "main"]
    expect first.status() == status(:halted, 3, 3) and second.status() == status(:watching, 0, 0)
  })

  expect Player.halted == ["main"] and Log.lines.is_empty()
}

test "a numbered report that one registration has counted is new to another" {
  Endpoints.script(endpoint("a"), [7, 7].map(bad_numbered))
  expect monitor_for(1m, () => {
    _ = breaker.register(stream("a", 1))
    _ = tasks.sleep(each(0s, 10s))
    _ = breaker.register(stream("a", 1))
  })

  expect Player.halted == ["a", "a"]
}
