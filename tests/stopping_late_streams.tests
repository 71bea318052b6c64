// Streams that a handler or a background run registers once the monitor has stopped.

import breaker { Endpoints, Registration, Stream }
import runs
import sim
import tasks
import ./helpers {
  Book, Entries, FakePlayer, Player, Shutdown, Stop, bad, dials, endpoint, good, monitor_for,
  monitor_until, script, status, status_of, stream,
}

with breaker
with Player = FakePlayer {}, Book = Entries {}, Diary = Events {}

// Tells the player the state of a stream that it has only just registered.
fn register_and_ask() {
  Player.halt(breaker.register(stream("fallback", 1)).status().state.name)
}

fn fall_back_after(time: Duration, place: Str) {
  _ = tasks.sleep(time)
  match place {
    "in a task" => tasks.each_index(1, _ => register_and_ask())
    "isolated" => tasks.isolated(register_and_ask) catch _ {}
    else => register_and_ask()
  }
}

test "a stream that a handler registers after the monitor has stopped is stopped from the start" {
  (delay, state) = each((1s, "watching"), (3s, "stopped"))
  place = each("directly", "in a task", "isolated")
  Endpoints.script(endpoint("a"), [bad])
  _ = monitor_for(2s, () => {
    _ = breaker.register(Stream { ..stream("a", 1), halt: () => fall_back_after(delay, place) })
  })

  expect Player.halted == [state]
}

test "one monitor's stop doesn't refuse the streams of the next one's handlers" {
  Endpoints.script(endpoint("a"), [bad, bad])
  for delay in [3s, 1s] {
    _ = monitor_for(2s, () => {
      _ = breaker.register(Stream { ..stream("a", 1), halt: () => fall_back_after(delay, "") })
    })
  }

  expect Player.halted == ["stopped", "watching"]
}

fn register_fallback_after(time: Duration, then_panics: Bool) {
  _ = tasks.uncanceled(1m, () => tasks.sleep(time))
  _ = breaker.register(stream("fallback", 1))
  if then_panics { panic("the handler's bug") }
}

// The handler registers it just as the monitor stops, within its 5 s, or after those.
test "a fallback that's registered while the monitor is stopping doesn't keep it running" {
  (does_fail, delay, then_panics) = (each(false, true), each(2s, 3s, 20s), each(false, true))
  if then_panics { sim.allow_panics(1) }
  sim.set_max_delay(0ms)
  Endpoints.script(endpoint("a"), [bad])
  Endpoints.script(endpoint("fallback"), List.filled(60, good) + [bad])
  started = Clock.monotonic()
  simulate(only: [], () => tasks.limit_waits(if does_fail { 1h } else { 2s }, () => {
    breaker.monitor(() => {
      _ = breaker.register(Stream {
        ..stream("a", 1),
        halt: () => register_fallback_after(delay, then_panics),
      })

      _ = tasks.sleep(if does_fail { 2s } else { 1s })
      if does_fail { fail Shutdown {} }
    }) catch Shutdown(_) {}
  }))

  expect Clock.monotonic() - started == delay
}

// Halts one source, registers the other, and then takes a while to tell someone.
fn switch_source(halted: Str, next: Str) {
  Player.halt(halted)
  _ = tasks.sleep(2s)
  _ = breaker.register(Stream { ..stream(next, 3), halt: () => switch_source(next, halted) })
  _ = tasks.sleep(3s)
}

test "two degraded sources that fall back on each other don't keep a canceled monitor running" {
  for name in ["a", "b"] { Endpoints.script(endpoint(name), List.filled(30, bad)) }
  started = Clock.monotonic()
  _ = monitor_for(3s, () => {
    _ = breaker.register(Stream { ..stream("a", 3), halt: () => switch_source("a", "b") })
  })

  expect Clock.monotonic() - started == 7s
  expect Player.halted == ["a"]
}

test "a handler that ends while the monitor is running stops no other stream" {
  then_panics = each(false, true)
  if then_panics { sim.allow_panics(1) }
  Endpoints.script(endpoint("a"), [bad])
  Endpoints.script(endpoint("fallback"), [good, good, bad])
  expect monitor_for(1m, () => {
    _ = breaker.register(Stream {
      ..stream("a", 1),
      halt: () => register_fallback_after(3s, then_panics),
    })
  })

  expect Player.halted == ["fallback"]
}

fn register_again_after(time: Duration) {
  _ = runs.start(() => {
    _ = tasks.sleep(time)
    Book.put("again", breaker.register(stream("again", 3)))
  })
}

// It's halted at once, and its handler starts that work.
fn register_first(time: Duration) {
  Endpoints.script(endpoint("first"), [bad])
  _ = breaker.register(Stream { ..stream("first", 1), halt: () => register_again_after(time) })
}

test "a stream that a background run registers as the monitor stops is never dialed" {
  (how, is_from_handler) = (each(Stop.all), each(false, true))
  sim.set_max_delay(0ms)

  // The bad reports at the end keep a failing test from running forever.
  Endpoints.script(endpoint("again"), List.filled(10, each(good, bad)) + List.filled(3, bad))
  started = Clock.monotonic()
  simulate(only: [], () => monitor_until(2s, how, () => {
    if is_from_handler { register_first(30s) } else { register_again_after(30s) }
  }))

  expect Clock.monotonic() - started == 2s
  expect dials("again") == 0 and Player.halted.is_empty()
  expect status_of("again") == status(:stopped, 0, 0)
}

test "a background run keeps the monitor running, and so does the stream that it registers" {
  Endpoints.script(endpoint("again"), List.filled(9, bad))
  started = Clock.monotonic()
  (_, seen) = tasks.all(
    () => monitor_for(1m, () => register_first(3s)),
    () => [2.9s, 200ms, 1s].map(time => {
      _ = tasks.sleep(time)
      dials("again")
    }),
  )

  expect seen == [0, 1, 2] and dials("again") == 3
  expect Clock.monotonic() - started == 5s and Player.halted == ["again"]
}

fn monitor_briefly() {
  monitor_until(1s, :deadline, () => register_again_after(30s))
}

test "the cancel of a monitor inside another refuses only its own streams" {
  for name in ["a", "b"] { Endpoints.script(endpoint(name), [bad]) }
  expect monitor_for(1m, () => {
    _ = breaker.register(Stream {
      ..stream("a", 1),
      halt: () => {
        monitor_briefly()
        _ = breaker.register(stream("b", 1))
      },
    })
  })

  expect Player.halted == ["b"] and dials("again") == 0
}

// No monitor knows of this stop, so only the run that waits for the handler can refuse the stream.
test "a bare scope that's stopped with a handler at work refuses its background run's stream" {
  script("first", [(1, bad)])
  script("again", [(10, good), (3, bad)])
  started = Clock.monotonic()
  expect monitor_for(1m, () => tasks.limit_waits(2s, () => runs.scope(() => {
    _ = breaker.register(Stream {
      ..stream("first", 1),
      halt: () => {
        register_again_after(30s)
        _ = tasks.sleep(3s)
      },
    })
  })))

  expect Clock.monotonic() - started == 3s
  expect dials("again") == 0 and status_of("again") == status(:stopped, 0, 0)
}

// The rest tries generated code, which registers streams from anywhere inside the monitor.

shared port Diary = Events { note_work, note_handler, note_stream, events }

data Events {
  last_work: MonotonicTime = MonotonicTime.distant_past(),
  handlers: Int = 0,
  streams: List<Registration> = [],
}

fn Events.note_work(edit self) { @last_work = Clock.monotonic() }
fn Events.note_handler(edit self) { @handlers += 1 }
fn Events.note_stream(edit self, registration: Registration) { @streams.push(registration) }
fn Events.events(self) -> Events { self }

type Seconds = Int where 0 <= it <= 3
type Place = run | raised | task | isolated | on_exit | cleanup | handler
type Step = wait(Seconds) | register | go_on_in(Place)
type Steps = List<Step> where it.size <= 6

// Each wait goes on to the next step, however it ended, and the last step registers a stream.
fn carry_out(steps: Steps) {
  Diary.note_work()
  step = steps.first() else return Diary.note_stream(breaker.register(Stream {
    ..stream("healthy", 1),
    halt: Diary.note_handler,
  }))

  rest: Steps = copy steps[1..]
  match step {
    :wait(seconds) => {
      _ = tasks.sleep(seconds * 1s)
      carry_out(rest)
    }
    :register => {
      carry_out([])
      carry_out(rest)
    }
    :go_on_in(:run) => _ = runs.start(() => carry_out(rest))
    :go_on_in(:raised) => runs.raise(() => carry_out(rest))
    :go_on_in(:task) => tasks.each_index(1, _ => carry_out(rest))
    :go_on_in(:isolated) => tasks.isolated(() => carry_out(rest)) catch _ {}
    :go_on_in(:cleanup) => as_cleanup(() => carry_out(rest))
    :go_on_in(:on_exit) => {
      _exit = runs.on_exit(() => { _ = runs.start(() => carry_out(rest)) })
      _ = tasks.sleep(3s)
      Diary.note_work()
    }
    :go_on_in(:handler) =>
      Diary.note_stream(breaker.register(Stream { ..stream("bad", 1), halt: () => handle(rest) }))
  }
}

fn handle(steps: Steps) {
  Diary.note_handler()
  carry_out(steps)
}

const stop_time = 1500ms

fn dials_and_handlers() -> (Int, Int) { (Endpoints.fetch.calls.size, Diary.events().handlers) }

test "whoever registers a stream, a stop ends all polling, and only waits for their own work" (
  steps: Steps,
  how: Stop,
) {
  sim.set_max_delay(0ms)
  Endpoints.script(endpoint("bad"), List.filled(6, bad))

  // The bad reports at the end keep a failing test from running forever.
  Endpoints.script(endpoint("healthy"), List.filled(30, good) + List.filled(7, bad))
  stopped_at = Clock.monotonic() + stop_time
  (returned_at, (before, earlier)) = simulate(
    only: [],
    () => tasks.all(
      () => {
        monitor_until(stop_time, how, () => { _ = runs.start(() => carry_out(steps)) })
        Clock.monotonic()
      },
      () => {
        _ = tasks.sleep(stop_time - 1ms)
        (dials_and_handlers(), Diary.events().streams.size)
      },
    ),
  )

  events = Diary.events()
  expect dials_and_handlers() == before
  expect returned_at == max(stopped_at, events.last_work)
  for index, registration in events.streams {
    expect registration.status().state is :halted | :stopped
    if index >= earlier { expect registration.status() == status(:stopped, 0, 0) }
  }
}
