// Streams that are registered from anywhere inside a monitor, before its stop and after it.

import breaker { Endpoints, Registration, Stream }
import runs
import sim
import tasks
import ./helpers { Stop, bad, endpoint, good, monitor_until, status, stream }

with breaker
with Diary = Events {}

shared port Diary = Events { note_work, note_handler, note_stream, events }

data Events {
  last_work: MonotonicTime = MonotonicTime.distant_past(),
  handlers: Int = 0,
  streams: List<Registration> = [],
}

fn Events.note_work(edit self) { @last_work = Clock.monotonic() }
fn Events.note_handler(edit self) { @handlers += 1 }
fn Events.note_stream(edit self, registration: Registration) { @streams.push(registration) }
fn Events.events(self) -> Events { self }

type Seconds = Int where 0 <= it <= 3
type Place = run | raised | task | isolated | on_exit | cleanup | handler
type Step = wait(Seconds) | register | go_on_in(Place)
type Steps = List<Step> where it.size <= 6

// Each wait goes on to the next step, however it ended, and the last step registers a stream.
fn carry_out(steps: Steps) {
  Diary.note_work()
  step = steps.first() else return Diary.note_stream(breaker.register(Stream {
    ..stream("healthy", 1),
    halt: Diary.note_handler,
  }))

  rest: Steps = copy steps[1..]
  match step {
    :wait(seconds) => {
      _ = tasks.sleep(seconds * 1s)
      carry_out(rest)
    }
    :register => {
      carry_out([])
      carry_out(rest)
    }
    :go_on_in(:run) => _ = runs.start(() => carry_out(rest))
    :go_on_in(:raised) => runs.raise(() => carry_out(rest))
    :go_on_in(:task) => tasks.each_index(1, _ => carry_out(rest))
    :go_on_in(:isolated) => tasks.isolated(() => carry_out(rest)) catch _ {}
    :go_on_in(:cleanup) => as_cleanup(() => carry_out(rest))
    :go_on_in(:on_exit) => {
      _exit = runs.on_exit(() => { _ = runs.start(() => carry_out(rest)) })
      _ = tasks.sleep(3s)
      Diary.note_work()
    }
    :go_on_in(:handler) =>
      Diary.note_stream(breaker.register(Stream { ..stream("bad", 1), halt: () => handle(rest) }))
  }
}

fn handle(steps: Steps) {
  Diary.note_handler()
  carry_out(steps)
}

const stop_time = 1500ms

fn dials_and_handlers() -> (Int, Int) { (Endpoints.fetch.calls.size, Diary.events().handlers) }

test "whoever registers a stream, a stop ends all polling, and only waits for their own work" (
  steps: Steps,
  how: Stop,
) {
  sim.set_max_delay(0ms)
  Endpoints.script(endpoint("bad"), List.filled(6, bad))

  // The bad reports at the end keep a failing test from running forever.
  Endpoints.script(endpoint("healthy"), List.filled(30, good) + List.filled(7, bad))
  stopped_at = Clock.monotonic() + stop_time
  (returned_at, (before, earlier)) = simulate(
    only: [],
    () => tasks.all(
      () => {
        monitor_until(stop_time, how, () => { _ = runs.start(() => carry_out(steps)) })
        Clock.monotonic()
      },
      () => {
        _ = tasks.sleep(stop_time - 1ms)
        (dials_and_handlers(), Diary.events().streams.size)
      },
    ),
  )

  events = Diary.events()
  expect dials_and_handlers() == before
  expect returned_at == max(stopped_at, events.last_work)
  for index, registration in events.streams {
    expect registration.status().state is :halted | :stopped
    if index >= earlier { expect registration.status() == status(:stopped, 0, 0) }
  }
}
