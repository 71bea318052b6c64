// What the tests in this folder share. They see the package as an importer does.

import breaker { Counts, Registration, Reply, State, Status, Stream, Thresholds, Window }
import sim
import tasks

pub const good: Reply = :report(0.0, 20ms)
pub const lossy: Reply = :report(0.2, 20ms)
pub const slow: Reply = :report(0.0, 800ms)
pub const bad: Reply = :report(0.2, 800ms)
pub const garbled: Reply = :body("<html>")
pub const down: Reply = :unreachable

// `good` and `bad`, as a relay sends them.
pub const good_report = `{"loss_fraction": 0, "round_trip_ms": 20}`
pub const bad_report = `{"loss_fraction": 0.2, "round_trip_ms": 800}`

pub fn numbered(sequence: Int, loss: F64, ms: F64) -> Reply {
  :body("\{\"loss_fraction\": {loss}, \"round_trip_ms\": {ms}, \"sequence\": {sequence}}")
}

pub fn good_numbered(sequence: Int) -> Reply { numbered(sequence, 0.0, 20.0) }
pub fn bad_numbered(sequence: Int) -> Reply { numbered(sequence, 0.2, 800.0) }

// Stands for whatever a handler would call to stop a stream.
pub port Player {
  halt(name: Str)
}

pub shared data FakePlayer { halted: List<Text> = [] }

pub FakePlayer is Player {
  fn halt(edit self, name: Str) { @halted.push(name) }
}

pub fn endpoint(name: Str) -> Url { "http://relay.example/{name}" }

pub fn stream(name: Str, window: Window) -> Stream {
  Stream {
    name,
    endpoint: endpoint(name),
    thresholds: Thresholds { loss: 0.05, round_trip: 300ms },
    window,
    halt: () => Player.halt(name),
  }
}

// Monitors for at most this long. Returns whether `monitor` ended by itself before then.
pub fn monitor_for(time: Duration, body: scope fn()) -> Bool {
  sim.set_max_delay(0ms)
  started = Clock.monotonic()
  tasks.limit_waits(time, () => breaker.monitor(body))
  Clock.monotonic() - started < time
}

pub fn status(state: State, loss: Size, round_trip: Size) -> Status {
  Status { state, counts: Counts { loss, round_trip } }
}

// Keeps registrations by name, where handlers and other tasks can find them.
pub shared port Book = Entries { put, get }

pub data Entries { by_name: Map<Text, Registration> = Map() }

fn Entries.put(edit self, name: Str, registration: Registration) { @by_name[name] = registration }
fn Entries.get(self, name: Str) -> Registration { @by_name.get(name) else panic("it's registered") }

pub fn status_of(name: Str) -> Status { Book.get(name).status() }

// Keeps each line with the time since the test began.
pub shared data TimedLog { started: MonotonicTime, lines: List<(Duration, Text)> = [] }

pub TimedLog is Log {
  fn line(edit self, line: LogLine) { @lines.push((Clock.monotonic() - @started, "{line}")) }
  forward record, is_enabled
}
