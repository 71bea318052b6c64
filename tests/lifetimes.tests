// Streams that come and go, and streams that are watched side by side.

import breaker { Endpoints, Stream }
import sim
import tasks
import ./helpers {
  FakePlayer, Player, Stubborn, bad, dials, endpoint, good, halt_after, monitor_for, stream,
}

with breaker
with Player = FakePlayer {}

test "each stream has its own counts, window and handler" {
  Endpoints.script(endpoint("a"), [bad, bad, bad, bad])
  Endpoints.script(endpoint("b"), [bad, good, bad, good])
  Endpoints.script(endpoint("c"), [bad, bad, bad, bad])
  expect not monitor_for(9.5s, () => {
    for (name, window) in [("a", 3), ("b", 2), ("c", 2)] {
      _ = breaker.register(stream(name, window))
    }
  })

  expect Player.halted == ["c", "a"]
  expect ["a", "b", "c"].map(name => dials(name)) == [3, 10, 2]
}

test "a silent endpoint, a stuck handler and one that panics don't hold up another stream" {
  sim.allow_panics(1)
  Endpoints.script(endpoint("silent"), [:silent])
  for name in ["stuck", "panics", "a"] { Endpoints.script(endpoint(name), [bad, bad, bad]) }
  _ = monitor_for(2.5s, () => {
    _ = breaker.register(Stream { ..stream("silent", 1), timeout: 1h })
    _ = breaker.register(Stream { ..stream("stuck", 1), halt: () => halt_after(1h, "stuck") })
    _ = breaker.register(Stream { ..stream("panics", 2), halt: () => panic("the handler's bug") })
    _ = breaker.register(stream("a", 3))
  })

  expect Player.halted == ["a"]
  expect sim.panic_count() == 1
  expect dials("panics") == 2
}

test "a handler can register a fallback stream" {
  for name in ["main", "fallback"] { Endpoints.script(endpoint(name), [bad, bad]) }
  expect monitor_for(1m, () => {
    _ = breaker.register(Stream {
      ..stream("main", 2),
      halt: () => { _ = breaker.register(stream("fallback", 2)) },
    })
  })

  expect Player.halted == ["fallback"]
}

test "a stream outlasts the deadline of the code that registered it" {
  Endpoints.script(endpoint("a"), [bad, bad, bad])
  expect monitor_for(1m, () => {
    _ = tasks.limit_waits(100ms, () => breaker.register(stream("a", 3)))
  })

  expect Player.halted == ["a"]
}

test "an unregistered stream is neither dialed nor halted, and the others go on" {
  for name in ["a", "b"] { Endpoints.script(endpoint(name), [bad, bad, bad]) }
  expect monitor_for(1m, () => {
    registration = breaker.register(stream("a", 3))
    _ = breaker.register(stream("b", 3))
    _ = tasks.sleep(1.5s)
    registration.unregister()
    registration.unregister()
  })

  expect Player.halted == ["b"]
  expect dials("a") == 2
}

test "a stream that's unregistered as its last report arrives isn't halted afterward" {
  Endpoints.script(endpoint("a"), [bad, bad])
  simulate(only: [], () => breaker.monitor(() => {
    registration = breaker.register(stream("a", 2))
    _ = tasks.sleep(1s)
    registration.unregister()
    Player.halt("unregistered")
  }))

  expect Player.halted.last() == "unregistered"
}

test "a report that arrives after its stream is unregistered halts nothing" {
  is_unregistered = each(false, true)
  with Endpoints = Stubborn {} {
    expect monitor_for(1m, () => {
      registration = breaker.register(stream("a", 1))
      _ = tasks.sleep(500ms)
      if is_unregistered { registration.unregister() }
    })
  }

  expect Player.halted.size == if is_unregistered { 0 } else { 1 }
}

test "unregistering a stream doesn't interrupt its handler" {
  Endpoints.script(endpoint("a"), [bad])
  expect monitor_for(2h, () => {
    registration = breaker.register(Stream { ..stream("a", 1), halt: () => halt_after(1h, "a") })
    _ = tasks.sleep(1s)
    registration.unregister()
  })

  expect Player.halted == ["a"]
}

test "a handler that panics after the very first poll doesn't end the code that registered it" {
  sim.allow_panics(1)
  for name in ["panics", "a"] { Endpoints.script(endpoint(name), [bad]) }
  expect monitor_for(1m, () => {
    _ = breaker.register(Stream { ..stream("panics", 1), halt: () => panic("the handler's bug") })
    _ = breaker.register(stream("a", 1))
  })

  expect Player.halted == ["a"]
}
