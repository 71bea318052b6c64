// What a halt handler may do, and what its trouble costs other streams.

import breaker { Endpoints, Stream }
import sim
import ./helpers { FakePlayer, Player, bad, dials, endpoint, halt_after, monitor_for, stream }

with breaker
with Player = FakePlayer {}

test "a handler can register a fallback stream" {
  for name in ["main", "fallback"] { Endpoints.script(endpoint(name), [bad, bad]) }
  expect monitor_for(1m, () => {
    _ = breaker.register(Stream {
      ..stream("main", 2),
      halt: () => { _ = breaker.register(stream("fallback", 2)) },
    })
  })

  expect Player.halted == ["fallback"]
}

test "a silent endpoint, a stuck handler and one that panics don't hold up another stream" {
  sim.allow_panics(1)
  Endpoints.script(endpoint("silent"), [:silent])
  for name in ["stuck", "panics", "a"] { Endpoints.script(endpoint(name), [bad, bad, bad]) }
  _ = monitor_for(2.5s, () => {
    _ = breaker.register(Stream { ..stream("silent", 1), timeout: 1h })
    _ = breaker.register(Stream { ..stream("stuck", 1), halt: () => halt_after(1h, "stuck") })
    _ = breaker.register(Stream { ..stream("panics", 2), halt: () => panic("the handler's bug") })
    _ = breaker.register(stream("a", 3))
  })

  expect Player.halted == ["a"]
  expect sim.panic_count() == 1
  expect dials("panics") == 2
}

test "a handler that panics after the very first poll doesn't end the code that registered it" {
  sim.allow_panics(1)
  for name in ["panics", "a"] { Endpoints.script(endpoint(name), [bad]) }
  expect monitor_for(1m, () => {
    _ = breaker.register(Stream { ..stream("panics", 1), halt: () => panic("the handler's bug") })
    _ = breaker.register(stream("a", 1))
  })

  expect Player.halted == ["a"]
}
