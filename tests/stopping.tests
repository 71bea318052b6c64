// What a stop of the monitor does to the streams and handlers that are already there.

import breaker { Channel, Endpoints, Stream }
import sim
import tasks
import ./helpers {
  Book, Entries, FakePlayer, Player, Shutdown, Stop, Stubborn, bad, dials, endpoint, good,
  halt_after, monitor_for, monitor_until, script, slow, status, status_of, stream,
}

with breaker
with Player = FakePlayer {}, Book = Entries {}

test "a cancel stops the polling and halts nothing" {
  Endpoints.script(endpoint("a"), [bad, each(bad, :silent), bad, bad])
  expect not monitor_for(1.5s, () => { _ = breaker.register(stream("a", 3)) })
  _ = tasks.sleep(1m)
  expect Player.halted.is_empty()
  expect dials("a") == 2
}

test "a cancel stops the polling only once the body has returned" {
  sim.set_max_delay(0ms)
  tasks.limit_waits(1.5s, () => breaker.monitor(() => {
    _ = breaker.register(stream("a", 1))
    _ = tasks.sleep(1h)
    _ = as_cleanup(() => tasks.sleep(3s))
  }))

  _ = tasks.sleep(1m)
  expect dials("a") == 5
}

test "a failure while registering stops the polling, and reaches the caller at once" {
  started = Clock.monotonic()
  expect tasks.limit_waits(1h, () => breaker.monitor(() => {
    _ = breaker.register(stream("a", 3))
    fail Shutdown {}
  })) fails Shutdown {}

  expect Clock.monotonic() - started < 1s
}

test "a monitor hides no deadline from its body, and one that ends by itself isn't cut short" {
  Endpoints.script(endpoint("a"), [bad, bad])
  expect tasks.within(1m, () => breaker.monitor(() => { _ = breaker.register(stream("a", 2)) }))
    is :whole(_)
  simulate(only: [], () => tasks.limit_waits(1s, () => breaker.monitor(() => {
    expect tasks.sleep(1h) is :timed_out
  })))
}

test "a stream is stopped by a cancel, a failure or a panic in the monitor's body" {
  how = each("cancel", "failure", "panic")
  if how == "panic" { sim.allow_panics(1) }
  sim.set_max_delay(0ms)
  Endpoints.script(endpoint("a"), [bad, slow, bad])
  tasks.isolated(() => tasks.limit_waits(1.7s, () => breaker.monitor(() => {
    Book.put("a", breaker.register(stream("a", 3)))
    _ = tasks.sleep(1.5s)
    if how == "failure" { fail Shutdown {} }
    if how == "panic" { panic("the body's bug") }
  }))) catch _ {}

  expect status_of("a") == status(:stopped, 0, 2)
}

test "a stream is stopped with the monitor, even while its provider is still at work" {
  with Endpoints = Stubborn {} {
    _ = tasks.all(
      () => monitor_for(2.5s, () => Book.put("a", breaker.register(stream("a", 2)))),
      () => {
        _ = tasks.sleep(2.6s)
        expect status_of("a") == status(:stopped, 1, 1)
      },
    )
  }

  expect status_of("a") == status(:stopped, 1, 1)
}

test "no member is ready once its monitor has been canceled, has failed or has panicked" {
  how = each("cancel", "failure", "panic")
  if how == "panic" { sim.allow_panics(1) }
  Endpoints.script(endpoint("a"), [good, good])
  channel = Channel("news")
  tasks.isolated(() => tasks.limit_waits(700ms, () => breaker.monitor(() => {
    _ = breaker.register(stream("a", 3), channel)
    _ = tasks.sleep(500ms)
    expect channel.ready() == ["a"]
    if how == "failure" { fail Shutdown {} }
    if how == "panic" { panic("the body's bug") }
  }))) catch _ {}

  expect channel.ready().is_empty()
}

test "a handler that has begun gets 5 s to finish when the monitor stops" {
  (time, finishes) = each((6s, true), (6.9s, true), (7.1s, false))
  Endpoints.script(endpoint("a"), [bad])
  _ = monitor_for(2s, () => {
    _ = breaker.register(Stream { ..stream("a", 1), halt: () => halt_after(time, "a") })
  })

  expect Player.halted.size == if finishes { 1 } else { 0 }
}

test "a handler finishes if the monitor's body fails, but not if that panics" {
  does_panic = each(false, true)
  if does_panic { sim.allow_panics(1) }
  sim.set_max_delay(0ms)
  Endpoints.script(endpoint("a"), [bad])
  started = Clock.monotonic()
  tasks.isolated(() => breaker.monitor(() => {
    Book.put("a", breaker.register(Stream { ..stream("a", 1), halt: () => halt_after(3s, "a") }))
    _ = tasks.sleep(1s)
    if does_panic { panic("the body's bug") }
    fail Shutdown {}
  })) catch _ {}

  expect Clock.monotonic() - started == if does_panic { 1s } else { 3s }
  _ = tasks.sleep(1m)
  expect Player.halted.size == if does_panic { 0 } else { 1 }
  expect status_of("a") == status(:halted, 1, 1)
}

fn monitor_inner() {
  breaker.monitor(() => Book.put("inner", breaker.register(stream("inner", 3))))
}

test "a handler's own monitor stops once the handler's 5 s are up" {
  sim.set_max_delay(0ms)
  script("a", [(1, bad)])
  script("inner", [(20, good)])
  started = Clock.monotonic()
  expect breaker.monitor(() => {
    _ = breaker.register(Stream { ..stream("a", 1), halt: monitor_inner })
    _ = tasks.sleep(1.5s)
    fail Shutdown {}
  }) fails Shutdown {}

  expect Clock.monotonic() - started == 6.5s
  expect dials("inner") == 7 and status_of("inner") == status(:stopped, 0, 0)
}

type Seconds = Int where 0 <= it <= 6
type SmallWindow = Int where 1 <= it <= 3
type Action = wait(Seconds) | register(SmallWindow) | register_in_task(SmallWindow) | panics
type Actions = List<Action> where it.size <= 4

// Its handler carries out `actions`, and so do those of its fallbacks, to this depth.
fn register_chain(window: SmallWindow, actions: Actions, depth: Int) {
  if depth == 0 { return }
  _ = breaker.register(Stream { ..stream("a", window), halt: () => carry_out(actions, depth) })
}

fn carry_out(actions: Actions, depth: Int) {
  Player.halt("a")
  for action in actions {
    match action {
      :wait(seconds) => _ = tasks.sleep(seconds * 1s)
      :register(window) => register_chain(window, actions, depth - 1)
      :register_in_task(window) =>
        tasks.each_index(1, _ => register_chain(window, actions, depth - 1))
      :panics => panic("the handler's bug")
    }
  }
}

fn dials_and_halts() -> (Int, Int) { (dials("a"), Player.halted.size) }

test "whatever handlers do, nothing is dialed or halted after a stop, and it takes 5 s at most" (
  actions: Actions,
  seconds: Seconds,
  how: Stop,
) {
  sim.allow_panics(100)
  sim.set_max_delay(0ms)
  Endpoints.script(endpoint("a"), List.filled(100, bad))
  (started, stop) = (Clock.monotonic(), (seconds + 1) * 1s)
  (_, at_stop) = tasks.all(
    () => monitor_until(stop, how, () => register_chain(1, actions, 3)),
    () => {
      _ = tasks.sleep(stop + 1ms)
      dials_and_halts()
    },
  )

  expect Player.halted.size >= 1
  expect dials_and_halts() == at_stop
  expect Clock.monotonic() - started <= stop + 5s
}
