// Stopping the monitor while handlers and background runs are at work.

import breaker { Endpoints, Stream }
import runs
import sim
import tasks
import ./helpers {
  Book, Entries, FakePlayer, Player, Stop, bad, dials, endpoint, good, monitor_for, monitor_until,
  status, status_of, stream,
}

with breaker
with Player = FakePlayer {}, Book = Entries {}

test "a cancel stops the polling only once the body has returned" {
  sim.set_max_delay(0ms)
  tasks.limit_waits(1.5s, () => breaker.monitor(() => {
    _ = breaker.register(stream("a", 1))
    _ = tasks.sleep(1h)
    _ = as_cleanup(() => tasks.sleep(3s))
  }))

  _ = tasks.sleep(1m)
  expect dials("a") == 5
}

fn register_again_after(time: Duration) {
  _ = runs.start(() => {
    _ = tasks.sleep(time)
    Book.put("again", breaker.register(stream("again", 3)))
  })
}

// It's halted at once, and its handler starts that work.
fn register_first(time: Duration) {
  Endpoints.script(endpoint("first"), [bad])
  _ = breaker.register(Stream { ..stream("first", 1), halt: () => register_again_after(time) })
}

test "a stream that a background run registers as the monitor stops is never dialed" {
  (how, is_from_handler) = (each(Stop.all), each(false, true))
  sim.set_max_delay(0ms)

  // The bad reports at the end keep a failing test from running forever.
  Endpoints.script(endpoint("again"), List.filled(10, each(good, bad)) + List.filled(3, bad))
  started = Clock.monotonic()
  simulate(only: [], () => monitor_until(2s, how, () => {
    if is_from_handler { register_first(30s) } else { register_again_after(30s) }
  }))

  expect Clock.monotonic() - started == 2s
  expect dials("again") == 0 and Player.halted.is_empty()
  expect status_of("again") == status(:stopped, 0, 0)
}

test "a background run keeps the monitor running, and so does the stream that it registers" {
  Endpoints.script(endpoint("again"), List.filled(9, bad))
  started = Clock.monotonic()
  (_, seen) = tasks.all(
    () => monitor_for(1m, () => register_first(3s)),
    () => [2.9s, 200ms, 1s].map(time => {
      _ = tasks.sleep(time)
      dials("again")
    }),
  )

  expect seen == [0, 1, 2] and dials("again") == 3
  expect Clock.monotonic() - started == 5s and Player.halted == ["again"]
}

type Seconds = Int where 0 <= it <= 6
type SmallWindow = Int where 1 <= it <= 3
type Action = wait(Seconds) | register(SmallWindow) | register_in_task(SmallWindow) | panics
type Actions = List<Action> where it.size <= 4

// Its handler carries out `actions`, and so do those of its fallbacks, to this depth.
fn register_chain(window: SmallWindow, actions: Actions, depth: Int) {
  if depth == 0 { return }
  _ = breaker.register(Stream { ..stream("a", window), halt: () => carry_out(actions, depth) })
}

fn carry_out(actions: Actions, depth: Int) {
  Player.halt("a")
  for action in actions {
    match action {
      :wait(seconds) => _ = tasks.sleep(seconds * 1s)
      :register(window) => register_chain(window, actions, depth - 1)
      :register_in_task(window) =>
        tasks.each_index(1, _ => register_chain(window, actions, depth - 1))
      :panics => panic("the handler's bug")
    }
  }
}

fn dials_and_halts() -> (Int, Int) { (dials("a"), Player.halted.size) }

test "whatever handlers do, nothing is dialed or halted after a stop, and it takes 5 s at most" (
  actions: Actions,
  seconds: Seconds,
  how: Stop,
) {
  sim.allow_panics(100)
  sim.set_max_delay(0ms)
  Endpoints.script(endpoint("a"), List.filled(100, bad))
  (started, stop) = (Clock.monotonic(), (seconds + 1) * 1s)
  (_, at_stop) = tasks.all(
    () => monitor_until(stop, how, () => register_chain(1, actions, 3)),
    () => {
      _ = tasks.sleep(stop + 1ms)
      dials_and_halts()
    },
  )

  expect Player.halted.size >= 1
  expect dials_and_halts() == at_stop
  expect Clock.monotonic() - started <= stop + 5s
}

test "a monitor hides no deadline from its body, and one that ends by itself isn't cut short" {
  Endpoints.script(endpoint("a"), [bad, bad])
  expect tasks.within(1m, () => breaker.monitor(() => { _ = breaker.register(stream("a", 2)) }))
    is :whole(_)
  simulate(only: [], () => tasks.limit_waits(1s, () => breaker.monitor(() => {
    expect tasks.sleep(1h) is :timed_out
  })))
}

fn monitor_briefly() {
  monitor_until(1s, :deadline, () => register_again_after(30s))
}

test "the cancel of a monitor inside another refuses only its own streams" {
  for name in ["a", "b"] { Endpoints.script(endpoint(name), [bad]) }
  expect monitor_for(1m, () => {
    _ = breaker.register(Stream {
      ..stream("a", 1),
      halt: () => {
        monitor_briefly()
        _ = breaker.register(stream("b", 1))
      },
    })
  })

  expect Player.halted == ["b"] and dials("again") == 0
}
