// What the tests in this folder share. They see the package as an importer does.

import breaker {
  Channel, Counts, Endpoints, Registration, Reply, State, Status, Stream, Thresholds, Window,
}
import sim
import tasks

// These only say which fakes the helpers expect. Each file of tests provides its own.
with breaker
with Player = FakePlayer {}, Log = TimedLog { started: Clock.monotonic() }

pub const good: Reply = :report(0.0, 20ms)
pub const lossy: Reply = :report(0.2, 20ms)
pub const slow: Reply = :report(0.0, 800ms)
pub const bad: Reply = :report(0.2, 800ms)
pub const garbled: Reply = :body("<html>")
pub const down: Reply = :unreachable

// `good` and `bad`, as a relay sends them.
pub const good_report = `{"loss_fraction": 0, "round_trip_ms": 20}`
pub const bad_report = `{"loss_fraction": 0.2, "round_trip_ms": 800}`

pub fn numbered(sequence: Int, loss: F64, ms: F64) -> Reply {
  :body("\{\"loss_fraction\": {loss}, \"round_trip_ms\": {ms}, \"sequence\": {sequence}}")
}

pub fn good_numbered(sequence: Int) -> Reply { numbered(sequence, 0.0, 20.0) }
pub fn bad_numbered(sequence: Int) -> Reply { numbered(sequence, 0.2, 800.0) }

// Stands for whatever a handler would call to stop a stream.
pub port Player {
  halt(name: Str)
}

pub shared data FakePlayer { halted: List<Text> = [] }

pub FakePlayer is Player {
  fn halt(edit self, name: Str) { @halted.push(name) }
}

pub fn endpoint(name: Str) -> Url { "http://relay.example/{name}" }

// Scripts an endpoint with runs of equal replies.
pub fn script(name: Str, runs: [(Size, Reply)]) {
  for (count, reply) in runs { Endpoints.script(endpoint(name), List.filled(count, reply)) }
}

pub fn dials(name: Str) -> Int { Endpoints.dial_count(endpoint(name)) }

// Takes a second to fetch a bad report, and returns it even if it's canceled meanwhile.
pub data Stubborn {}

pub Stubborn is Endpoints {
  fn fetch(self, _endpoint: Url) -> Endpoints.fetch {
    _ = as_cleanup(() => tasks.sleep(1s))
    :body(copy bad_report.bytes)
  }
}

// Panics at every poll.
pub data Buggy {}

pub Buggy is Endpoints {
  fn fetch(self, _endpoint: Url) -> Endpoints.fetch { panic("the provider's bug") }
}

// Wraps the scripted endpoints, as an importer's provider might, and panics if one is unreachable.
pub data Brittle {}

pub Brittle is Endpoints {
  fn fetch(self, url: Url) -> Endpoints.fetch {
    :body(body) = Endpoints.fetch(url) else panic("the provider's bug")
    :body(body)
  }
}

pub fn stream(name: Str, window: Window) -> Stream {
  Stream {
    name,
    endpoint: endpoint(name),
    thresholds: Thresholds { loss: 0.05, round_trip: 300ms },
    window,
    halt: () => Player.halt(name),
  }
}

// Monitors for at most this long. Returns whether `monitor` ended by itself before then.
pub fn monitor_for(time: Duration, body: scope fn()) -> Bool {
  sim.set_max_delay(0ms)
  started = Clock.monotonic()
  tasks.limit_waits(time, () => breaker.monitor(body))
  Clock.monotonic() - started < time
}

// Plays a script to one stream. Returns the number of the dial that halted it, counting from 1.
pub fn halting_dial(window: Window, replies: [Reply]) -> Int? {
  Endpoints.script(endpoint("a"), replies)
  has_ended = monitor_for(10m, () => { _ = breaker.register(stream("a", window)) })
  expect Player.halted.size == if has_ended { 1 } else { 0 }
  if has_ended { dials("a") } else { none }
}

pub type Stop = failure | deadline | cancel
pub data Shutdown {}

// Monitors until it's stopped in this way, at this time.
pub fn monitor_until(time: Duration, how: Stop, body: scope fn()) {
  tasks.cancel_when(
    () => tasks.limit_waits(if how is :deadline { time } else { forever }, () => {
      breaker.monitor(() => {
        body()
        if how is :failure {
          _ = tasks.sleep(time)
          fail Shutdown {}
        }
      }) catch Shutdown(_) {}
    }),
    () => {
      _ = tasks.sleep(if how is :cancel { time } else { forever })
    },
  )
}

pub fn status(state: State, loss: Size, round_trip: Size) -> Status {
  Status { state, counts: Counts { loss, round_trip } }
}

// Keeps registrations by name, where handlers and other tasks can find them.
pub shared port Book = Entries { put, get }

pub data Entries { by_name: Map<Text, Registration> = Map() }

fn Entries.put(edit self, name: Str, registration: Registration) { @by_name[name] = registration }
fn Entries.get(self, name: Str) -> Registration { @by_name.get(name) else panic("it's registered") }

pub fn status_of(name: Str) -> Status { Book.get(name).status() }

// Keeps each line with the time since the test began.
pub shared data TimedLog { started: MonotonicTime, lines: List<(Duration, Text)> = [] }

pub TimedLog is Log {
  fn line(edit self, line: LogLine) { @lines.push((Clock.monotonic() - @started, "{line}")) }
  forward record, is_enabled
}

pub fn now() -> Duration { Clock.monotonic() - Log.started }
pub fn wait_until(time: Duration) { _ = tasks.sleep(time - now()) }

// Registers a member with a window of 3. Its handler logs what it finds, so that the log shows when
// it began.
pub fn join(channel: Channel, name: Str) {
  member = Stream { ..stream(name, 3), halt: () => describe_halt(name, channel) }
  Book.put(name, breaker.register(member, channel))
}

pub fn describe_halt(name: Str, channel: Channel) {
  Status { state, counts } = status_of(name)
  ready = channel.ready().join(" ")
  Log.line("handler: {name} is {state.name}, {counts.loss} and {counts.round_trip}, ready: {ready}")
}

// That line, from the handler of `main`.
pub fn handled(count: Int, ready: Str) -> Text {
  "handler: main is halted, {count} and {count}, ready: {ready}"
}

// The package's lines, for a channel `news` that needs 1.
pub fn holding(name: Str) -> Text { "breaker: holding {name}: news has 0 ready and needs 1" }
pub fn improved(name: Str) -> Text { "breaker: no longer holding {name}: it has improved" }
pub fn released(name: Str) -> Text { "breaker: no longer holding {name}: it's halted" }
pub fn cleared(name: Str) -> Text { "breaker: no longer holding {name}: its counts were cleared" }
pub fn resumed(name: Str) -> Text { "breaker: reports for {name} have resumed" }

pub fn lost(name: Str) -> Text {
  "breaker: no reports for {name}: unreachable: \"connection refused\""
}

// A handler that needs this long.
pub fn halt_after(time: Duration, name: Str) {
  if tasks.sleep(time) is :woke { Player.halt(name) }
}
