// A registration's state and counts, during the monitor and after it.

import breaker { Endpoints, Stream }
import sim
import system { FakeLog }
import tasks
import ./helpers {
  Book, Entries, FakePlayer, Player, bad, dials, endpoint, good, monitor_for, slow, status,
  status_of, stream,
}

with breaker
with Player = FakePlayer {}, Book = Entries {}, Log = FakeLog.new()

fn panic_if_halted(name: Str) {
  if status_of(name) == status(:halted, 3, 3) { panic("the handler's bug") }
}

test "a halted stream stays halted, through its handler's panic and its being unregistered" {
  sim.allow_panics(1)
  Endpoints.script(endpoint("a"), List.filled(9, bad))
  expect monitor_for(1m, () => {
    Book.put("a", breaker.register(Stream { ..stream("a", 3), halt: () => panic_if_halted("a") }))
    expect status_of("a") == status(:watching, 0, 0)
    _ = tasks.sleep(1.5s)
    expect status_of("a") == status(:watching, 2, 2)
    _ = tasks.sleep(501ms)
    expect sim.panic_count() == 1
    Book.get("a").unregister()
  })

  expect status_of("a") == status(:halted, 3, 3)
  expect Log.lines.is_empty()
}

test "an unregistered stream is stopped at once, and keeps its last counts" {
  (last, counts) = each((bad, (2, 2)), (slow, (0, 2)), (good, (0, 0)))
  Endpoints.script(endpoint("a"), [bad, last, bad])
  expect monitor_for(1m, () => {
    Book.put("a", breaker.register(stream("a", 3)))
    _ = tasks.sleep(1.5s)
    Book.get("a").unregister()
    expect status_of("a") == status(:stopped, counts.0, counts.1)
  })

  Book.get("a").unregister()
  expect status_of("a") == status(:stopped, counts.0, counts.1)
}

test "asking takes no time, and dials and changes nothing" {
  Endpoints.script(endpoint("a"), [bad, bad, bad])
  expect monitor_for(1m, () => {
    registration = breaker.register(stream("a", 3))
    _ = tasks.sleep(1.5s)
    asked = Clock.monotonic()
    for _ in 0..10 { expect registration.status() == status(:watching, 2, 2) }
    expect Clock.monotonic() == asked and dials("a") == 2
  })
}

test "a stream that's unregistered just as a poll is due is never dialed or changed afterward" {
  Endpoints.script(endpoint("a"), [bad, bad, bad])
  simulate(only: [], () => breaker.monitor(() => {
    registration = breaker.register(stream("a", 2))
    _ = tasks.sleep(each(0s, 1s))
    registration.unregister()
    (calls, last) = (Endpoints.fetch.calls.size, registration.status())
    _ = tasks.sleep(1m)
    expect Endpoints.fetch.calls.size == calls and registration.status() == last
    expect Player.halted.size == if last.state is :halted { 1 } else { 0 }
  }))
}
