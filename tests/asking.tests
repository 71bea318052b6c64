// A registration's state and counts, during the monitor and after it.

import breaker { Endpoints, Stream }
import sim
import system { FakeLog }
import tasks
import ./helpers {
  Book, Entries, FakePlayer, Player, Shutdown, Stubborn, bad, dials, endpoint, good, monitor_for,
  slow, status, status_of, stream,
}

with breaker
with Player = FakePlayer {}, Book = Entries {}, Log = FakeLog.new()

fn panic_if_halted(name: Str) {
  if status_of(name) == status(:halted, 3, 3) { panic("the handler's bug") }
}

test "a halted stream stays halted, through its handler's panic and its being unregistered" {
  sim.allow_panics(1)
  Endpoints.script(endpoint("a"), List.filled(9, bad))
  expect monitor_for(1m, () => {
    Book.put("a", breaker.register(Stream { ..stream("a", 3), halt: () => panic_if_halted("a") }))
    expect status_of("a") == status(:watching, 0, 0)
    _ = tasks.sleep(1.5s)
    expect status_of("a") == status(:watching, 2, 2)
    _ = tasks.sleep(501ms)
    expect sim.panic_count() == 1
    Book.get("a").unregister()
  })

  expect status_of("a") == status(:halted, 3, 3)
  expect Log.lines.is_empty()
}

test "an unregistered stream is stopped at once, and keeps its last counts" {
  (last, counts) = each((bad, (2, 2)), (slow, (0, 2)), (good, (0, 0)))
  Endpoints.script(endpoint("a"), [bad, last, bad])
  expect monitor_for(1m, () => {
    Book.put("a", breaker.register(stream("a", 3)))
    _ = tasks.sleep(1.5s)
    Book.get("a").unregister()
    expect status_of("a") == status(:stopped, counts.0, counts.1)
  })

  Book.get("a").unregister()
  expect status_of("a") == status(:stopped, counts.0, counts.1)
}

test "a stream is stopped by a cancel, a failure or a panic in the monitor's body" {
  how = each("cancel", "failure", "panic")
  if how == "panic" { sim.allow_panics(1) }
  sim.set_max_delay(0ms)
  Endpoints.script(endpoint("a"), [bad, slow, bad])
  tasks.isolated(() => tasks.limit_waits(1.7s, () => breaker.monitor(() => {
    Book.put("a", breaker.register(stream("a", 3)))
    _ = tasks.sleep(1.5s)
    if how == "failure" { fail Shutdown {} }
    if how == "panic" { panic("the body's bug") }
  }))) catch _ {}

  expect status_of("a") == status(:stopped, 0, 2)
}

test "asking takes no time, and dials and changes nothing" {
  Endpoints.script(endpoint("a"), [bad, bad, bad])
  expect monitor_for(1m, () => {
    registration = breaker.register(stream("a", 3))
    _ = tasks.sleep(1.5s)
    asked = Clock.monotonic()
    for _ in 0..10 { expect registration.status() == status(:watching, 2, 2) }
    expect Clock.monotonic() == asked and dials("a") == 2
  })
}

test "a stream that's unregistered just as a poll is due is never dialed or changed afterward" {
  Endpoints.script(endpoint("a"), [bad, bad, bad])
  simulate(only: [], () => breaker.monitor(() => {
    registration = breaker.register(stream("a", 2))
    _ = tasks.sleep(each(0s, 1s))
    registration.unregister()
    (calls, last) = (Endpoints.fetch.calls.size, registration.status())
    _ = tasks.sleep(1m)
    expect Endpoints.fetch.calls.size == calls and registration.status() == last
    expect Player.halted.size == if last.state is :halted { 1 } else { 0 }
  }))
}

test "a stream is stopped with the monitor, even while its provider is still at work" {
  with Endpoints = Stubborn {} {
    _ = tasks.all(
      () => monitor_for(2.5s, () => Book.put("a", breaker.register(stream("a", 2)))),
      () => {
        _ = tasks.sleep(2.6s)
        expect status_of("a") == status(:stopped, 1, 1)
      },
    )
  }

  expect status_of("a") == status(:stopped, 1, 1)
}

// Tells the player the state of a stream that it has only just registered.
fn register_and_ask() {
  Player.halt(breaker.register(stream("fallback", 1)).status().state.name)
}

fn fall_back_after(time: Duration, place: Str) {
  _ = tasks.sleep(time)
  match place {
    "in a task" => tasks.each_index(1, _ => register_and_ask())
    "isolated" => tasks.isolated(register_and_ask) catch _ {}
    else => register_and_ask()
  }
}

test "a stream that a handler registers after the monitor has stopped is stopped from the start" {
  (delay, state) = each((1s, "watching"), (3s, "stopped"))
  place = each("directly", "in a task", "isolated")
  Endpoints.script(endpoint("a"), [bad])
  _ = monitor_for(2s, () => {
    _ = breaker.register(Stream { ..stream("a", 1), halt: () => fall_back_after(delay, place) })
  })

  expect Player.halted == [state]
}

test "one monitor's stop doesn't refuse the streams of the next one's handlers" {
  Endpoints.script(endpoint("a"), [bad, bad])
  for delay in [3s, 1s] {
    _ = monitor_for(2s, () => {
      _ = breaker.register(Stream { ..stream("a", 1), halt: () => fall_back_after(delay, "") })
    })
  }

  expect Player.halted == ["stopped", "watching"]
}
