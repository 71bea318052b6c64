// Halts a media stream once its loss and its round-trip time have both stayed excessive for a full
// window of reports. Call `register` for each stream, inside `monitor`. A stream in a channel is
// held instead, for as long as its viewers would have nowhere to go.

pub module

part logging, over_http, polling, polling_spec, registry, stopping, watching

import json
import runs
import tasks
import web { Http }
import ./counts
import ./members { Clearing, Heard, Members, Quorum, Verdict }
import ./report { Recent, Report }

pub type Fraction = report.Fraction
pub type RoundTrip = counts.RoundTrip
pub type Thresholds = counts.Thresholds
pub type Window = counts.Window
pub type Counts = counts.Counts
pub type State = members.State
pub type Status = members.Status
pub type Period = Duration where it > 0s

// How many other members of a channel have to be ready before one is halted.
pub type Needs = Int where it >= 1

// The most bytes that a report's body may have. Larger ones would hold up other streams' polls.
const max_body = 262_144

// The relays' report endpoints.
pub port Endpoints {
  // Gets the endpoint's latest report, or says why it couldn't. The caller limits the wait.
  fetch(endpoint: Url) dials endpoint within forever -> body(List<u8>) | unreachable(Text)
}

default Endpoints = OverHttp {}

// Fetches each report with a GET. The body of any response but a 2xx isn't a report.
pub data OverHttp {}

pub data Stream {
  name: Text,  // for the log, which leaves out the endpoint since that may hold a stream key
  endpoint: Url,
  thresholds: Thresholds,
  window: Window,
  halt: later fn(),
  interval: Period = 1s,  // from the end of one poll to the start of the next
  timeout: Period = 5s,  // how long a poll waits before it takes the endpoint to be unreachable
  stale_after: Period = 30s,  // how long it may go without a new report before repeats are logged
}

// A group of streams that stand in for one another. Its copies are all the same channel.
pub type Channel { key: tasks.Notify, pub readonly name: Text, pub readonly needs: Needs }

// Makes a channel that's separate from every other, whatever its name, which is for the log. It may
// be called outside `monitor`.
pub fn Channel.new(name: Str, needs: Needs = 1) -> Channel uses tasks {
  Channel { key: tasks.Notify.new(), name, needs }
}

// The names of its ready members, in the order of their registration.
pub fn Channel.ready(self) -> List<Text> uses Registry { ready_names(@key) }

// A stream that has been registered. Dropping this doesn't stop the polling.
pub type Registration { key: tasks.Notify }

// Runs `body`, which registers the streams. Returns once `body` has returned and every stream has
// been halted or unregistered. If `body` fails, all polling stops. So it does if the caller is
// canceled, once `body` has returned.
pub fn monitor<E>(body: scope fn() fails E) fails E uses tasks { run_until_stopped(body) }

// Starts to poll a stream's endpoint in the background. Call it at any time inside `monitor`, even
// from a halt handler. Once the monitor has stopped, the stream is never polled. In a channel, it's
// halted only while enough of the other members are ready.
pub fn register(take stream: Stream, channel: Channel? = none) -> Registration
    uses tasks, Log, Endpoints.fetch, Clock, Registry {
  key = tasks.Notify.new()
  if not is_in_late_handler() { start_watching(stream, channel, key) }
  Registration { key }
}

// Stops the polling without halting the stream, as when its broadcast has ended. It does nothing
// to a stream that's already halted or unregistered.
pub fn Registration.unregister(self) uses tasks, Registry {
  stop(@key)
  @key.wake_all()
}

// Sets both counts to zero and ends any hold, as after a repair. Returns false, and does nothing,
// if the stream is halted or stopped. It may be called at any time, even outside `monitor`.
pub fn Registration.clear(self) -> Bool uses Log, Registry {
  // It clears this stream once, says whether it could, and logs a line just if that ended a hold.
  claim before clear(cleared) { cleared == @key and clear never called }
  claim last clear returned answer and result == (answer is not :too_late)
  claim Log.line.calls.size == if clear returned :ended_hold(_) { 1 } else { 0 }

  clearing = clear(@key)
  if clearing is :ended_hold(name) { log_clear(name) }
  clearing is not :too_late
}

// The stream's state and its two counts. It may be asked at any time, even outside `monitor`.
pub fn Registration.status(self) -> Status uses Registry { status(@key) }
