// Stops a monitor while the handlers of 5,000 streams are at work, as they would be after a large
// relay had degraded. It runs in real time, since simulated time doesn't count the monitor's work.

import breaker { Endpoints, Stream, Thresholds }
import tasks

const count = 5000

data AlwaysBad {}

AlwaysBad is Endpoints {
  fn fetch(self, _endpoint: Url) -> Endpoints.fetch {
    :body(copy `{"loss_fraction": 0.5, "round_trip_ms": 900}`.bytes)
  }
}

shared port Handlers = Tally { begin, finish, begun_count, finished_count }

type Tally { begun: Int = 0, finished: Int = 0 }

fn Tally.begin(edit self) { @begun += 1 }
fn Tally.finish(edit self) { @finished += 1 }
fn Tally.begun_count(self) -> Int { @begun }
fn Tally.finished_count(self) -> Int { @finished }

type Shutdown { at: MonotonicTime }
data SlowStop { ms: Int, unfinished: Int }

fn register(halt: later fn()) {
  _ = breaker.register(Stream {
    name: "a",
    endpoint: "http://relay.example/a",
    thresholds: Thresholds { loss: 0.05, round_trip: 300ms },
    window: 1,
    halt,
  })
}

// It needs 2 s of its 5, and registers a fallback at a moment of its own.
fn halt(index: Int, stop: tasks.Notify) {
  Handlers.begin()
  _ = stop.wait()
  _ = tasks.sleep(500ms + index * 100us)
  register(() => {})
  if tasks.sleep(1s) is :woke { Handlers.finish() }
}

fn main() {
  with Endpoints = AlwaysBad {}, Handlers = Tally {} {
    stop = tasks.Notify.new()
    breaker.monitor(() => {
      for index in 0..count { register(() => halt(index, stop)) }
      while Handlers.begun_count() < count and tasks.sleep(10ms) is :woke {}
      stop.wake_all()
      fail Shutdown { at: Clock.monotonic() }
    }) catch Shutdown(shutdown) {
      (time, unfinished) = (Clock.monotonic() - shutdown.at, count - Handlers.finished_count())
      if time > 5s or unfinished > 0 { fail SlowStop { ms: time.ms(), unfinished } }
    }
  }
}
