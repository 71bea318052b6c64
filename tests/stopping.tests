// Stopping the monitor while handlers are at work.

import breaker { Endpoints, Stream }
import sim
import tasks
import ./helpers { FakePlayer, Player, bad, endpoint, stream }

with breaker
with Player = FakePlayer {}

type Shutdown {}

// Monitors until it's stopped at this time, by a failure or by a cancel.
fn monitor_until(time: Duration, does_fail: Bool, body: scope fn()) {
  tasks.limit_waits(if does_fail { forever } else { time }, () => {
    breaker.monitor(() => {
      body()
      if does_fail {
        _ = tasks.sleep(time)
        fail Shutdown {}
      }
    }) catch Shutdown(_) {}
  })
}

test "a cancel stops the polling only once the body has returned" {
  sim.set_max_delay(0ms)
  tasks.limit_waits(1.5s, () => breaker.monitor(() => {
    _ = breaker.register(stream("a", 1))
    _ = tasks.sleep(1h)
    _ = as_cleanup(() => tasks.sleep(3s))
  }))

  _ = tasks.sleep(1m)
  expect Endpoints.dial_count(endpoint("a")) == 5
}

type Seconds = Int where 0 <= it <= 6
type SmallWindow = Int where 1 <= it <= 3
type Action = wait(Seconds) | register(SmallWindow) | register_in_task(SmallWindow) | panics
type Actions = List<Action> where it.size <= 4

// Its handler carries out `actions`, and so do those of its fallbacks, to this depth.
fn register_chain(window: SmallWindow, actions: Actions, depth: Int) {
  if depth == 0 { return }
  _ = breaker.register(Stream { ..stream("a", window), halt: () => carry_out(actions, depth) })
}

fn carry_out(actions: Actions, depth: Int) {
  Player.halt("a")
  for action in actions {
    match action {
      :wait(seconds) => _ = tasks.sleep(seconds * 1s)
      :register(window) => register_chain(window, actions, depth - 1)
      :register_in_task(window) =>
        tasks.each_index(1, _ => register_chain(window, actions, depth - 1))
      :panics => panic("the handler's bug")
    }
  }
}

fn dials_and_halts() -> (Int, Int) { (Endpoints.dial_count(endpoint("a")), Player.halted.size) }

test "whatever handlers do, nothing is dialed or halted after a stop, and it takes 5 s at most" (
  actions: Actions,
  seconds: Seconds,
  does_fail: Bool,
) {
  sim.allow_panics(100)
  sim.set_max_delay(0ms)
  Endpoints.script(endpoint("a"), List.filled(100, bad))
  (started, stop) = (Clock.monotonic(), (seconds + 1) * 1s)
  (_, at_stop) = tasks.all(
    () => monitor_until(stop, does_fail, () => register_chain(1, actions, 3)),
    () => {
      _ = tasks.sleep(stop + 1ms)
      dials_and_halts()
    },
  )

  expect Player.halted.size >= 1
  expect dials_and_halts() == at_stop
  expect Clock.monotonic() - started <= stop + 5s
}
