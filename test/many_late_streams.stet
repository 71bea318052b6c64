// Stops a monitor while 5,000 background runs are waiting to register a stream each. It runs in
// real time, with the real order of tasks.

import breaker { Endpoints, Stream, Thresholds }
import runs
import tasks

const count = 5000

shared type Relay { dials: Int = 0 }

Relay is Endpoints {
  fn fetch(edit self, _endpoint: Url) -> Endpoints.fetch {
    @dials += 1
    :body(copy `{"loss_fraction": 0.5, "round_trip_ms": 900}`.bytes)
  }
}

type Stop = failure | deadline | cancel
type Shutdown {}
data BadStop { how: Stop, ms: Int, dials: Int }

// Half of them register just as they're stopped, and the rest each at a moment of its own.
fn register_late(index: Int) {
  _ = tasks.sleep(30s)
  if index % 2 == 0 { _ = as_cleanup(() => tasks.sleep(index * 100us)) }
  _ = breaker.register(Stream {
    name: "a",
    endpoint: "http://relay.example/a",
    thresholds: Thresholds { loss: 0.05, round_trip: 300ms },
    window: 1,
    halt: () => {},
  })
}

fn monitor_until_stop(how: Stop) {
  tasks.limit_waits(if how is :deadline { 1s } else { forever }, () => {
    breaker.monitor(() => {
      for index in 0..count { _ = runs.start(() => register_late(index)) }
      if how is :failure { fail Shutdown {} }
    }) catch Shutdown(_) {}
  })
}

fn main() {
  for how in Stop.all {
    var relay = Relay {}
    started = Clock.monotonic()
    with Endpoints = edit relay {
      tasks.cancel_when(
        () => monitor_until_stop(how),
        () => {
          _ = tasks.sleep(if how is :cancel { 1s } else { forever })
        },
      )
    }

    time = Clock.monotonic() - started
    Console.print("{how.name}: returned after {time.ms()} ms")
    if time > 6s or relay.dials > 0 { fail BadStop { how, ms: time.ms(), dials: relay.dials } }
  }
}
