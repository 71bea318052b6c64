// A registration's state and counts, during the monitor and after it.

import breaker { Endpoints, Stream }
import sim
import system { FakeLog }
import tasks
import ./helpers {
  Book, Entries, FakePlayer, Player, bad, dials, endpoint, monitor_for, status, status_of, stream,
}

with breaker
with Player = FakePlayer {}, Book = Entries {}, Log = FakeLog.new()

fn panic_if_halted(name: Str) {
  if status_of(name) == status(:halted, 3, 3) { panic("the handler's bug") }
}

test "a halted stream stays halted, through its handler's panic and its being unregistered" {
  sim.allow_panics(1)
  Endpoints.script(endpoint("a"), List.filled(9, bad))
  expect monitor_for(1m, () => {
    Book.put("a", breaker.register(Stream { ..stream("a", 3), halt: () => panic_if_halted("a") }))
    expect status_of("a") == status(:watching, 0, 0)
    _ = tasks.sleep(1.5s)
    expect status_of("a") == status(:watching, 2, 2)
    _ = tasks.sleep(501ms)
    expect sim.panic_count() == 1
    Book.get("a").unregister()
  })

  expect status_of("a") == status(:halted, 3, 3)
  expect Log.lines.is_empty()
}

test "asking takes no time, and dials and changes nothing" {
  Endpoints.script(endpoint("a"), [bad, bad, bad])
  expect monitor_for(1m, () => {
    registration = breaker.register(stream("a", 3))
    _ = tasks.sleep(1.5s)
    asked = Clock.monotonic()
    for _ in 0..10 { expect registration.status() == status(:watching, 2, 2) }
    expect Clock.monotonic() == asked and dials("a") == 2
  })
}
