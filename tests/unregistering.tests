// An unregistered stream is neither dialed nor halted.

import breaker { Endpoints, Stream }
import tasks
import ./helpers {
  Book, Entries, FakePlayer, Player, Stubborn, bad, dials, endpoint, good, halt_after, monitor_for,
  slow, status, status_of, stream,
}

with breaker
with Player = FakePlayer {}, Book = Entries {}

test "an unregistered stream is neither dialed nor halted, and the others go on" {
  for name in ["a", "b"] { Endpoints.script(endpoint(name), [bad, bad, bad]) }
  expect monitor_for(1m, () => {
    registration = breaker.register(stream("a", 3))
    _ = breaker.register(stream("b", 3))
    _ = tasks.sleep(1.5s)
    registration.unregister()
    registration.unregister()
  })

  expect Player.halted == ["b"]
  expect dials("a") == 2
}

test "an unregistered stream is stopped at once, and keeps its last counts" {
  (last, counts) = each((bad, (2, 2)), (slow, (0, 2)), (good, (0, 0)))
  Endpoints.script(endpoint("a"), [bad, last, bad])
  expect monitor_for(1m, () => {
    Book.put("a", breaker.register(stream("a", 3)))
    _ = tasks.sleep(1.5s)
    Book.get("a").unregister()
    expect status_of("a") == status(:stopped, counts.0, counts.1)
  })

  Book.get("a").unregister()
  expect status_of("a") == status(:stopped, counts.0, counts.1)
}

test "a stream that's unregistered just as a poll is due is never dialed or changed afterward" {
  Endpoints.script(endpoint("a"), [bad, bad, bad])
  simulate(only: [], () => breaker.monitor(() => {
    registration = breaker.register(stream("a", 2))
    _ = tasks.sleep(each(0s, 1s))
    registration.unregister()
    (calls, last) = (Endpoints.fetch.calls.size, registration.status())
    _ = tasks.sleep(1m)
    expect Endpoints.fetch.calls.size == calls and registration.status() == last
    expect Player.halted.size == if last.state is :halted { 1 } else { 0 }
  }))
}

test "a stream that's unregistered as its last report arrives isn't halted afterward" {
  Endpoints.script(endpoint("a"), [bad, bad])
  simulate(only: [], () => breaker.monitor(() => {
    registration = breaker.register(stream("a", 2))
    _ = tasks.sleep(1s)
    registration.unregister()
    Player.halt("unregistered")
  }))

  expect Player.halted.last() == "unregistered"
}

test "a report that arrives after its stream is unregistered halts nothing" {
  is_unregistered = each(false, true)
  with Endpoints = Stubborn {} {
    expect monitor_for(1m, () => {
      registration = breaker.register(stream("a", 1))
      _ = tasks.sleep(500ms)
      if is_unregistered { registration.unregister() }
    })
  }

  expect Player.halted.size == if is_unregistered { 0 } else { 1 }
}

test "unregistering a stream doesn't interrupt its handler" {
  Endpoints.script(endpoint("a"), [bad])
  expect monitor_for(2h, () => {
    registration = breaker.register(Stream { ..stream("a", 1), halt: () => halt_after(1h, "a") })
    _ = tasks.sleep(1s)
    registration.unregister()
  })

  expect Player.halted == ["a"]
}
