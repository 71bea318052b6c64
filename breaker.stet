// Halts a media stream once its loss and its round-trip time have both stayed excessive for a full
// window of reports. Call `register` for each stream, inside `monitor`.

pub module

import json
import runs
import tasks
import ./counts { Counts }
import ./report { Report }

pub type Fraction = report.Fraction
pub type RoundTrip = counts.RoundTrip
pub type Thresholds = counts.Thresholds
pub type Window = counts.Window
pub type Period = Duration where it > 0s

// The relays' report endpoints.
pub port Endpoints {
  // Gets the endpoint's latest report, or says why it couldn't. The caller limits the wait.
  fetch(endpoint: Url) dials endpoint within forever -> body(List<u8>) | unreachable(Text)
}

pub data Stream {
  endpoint: Url,
  thresholds: Thresholds,
  window: Window,
  halt: later fn(),
  interval: Period = 1s,  // from the end of one poll to the start of the next
  timeout: Period = 5s,   // how long a poll waits before it takes the endpoint to be unreachable
}

// Runs `body`, which registers the streams. Returns once `body` has returned and every stream has
// been halted, or once the caller is canceled.
pub fn monitor<E>(body: scope fn() fails E) fails E uses tasks { runs.scope(body) }

// Starts to poll a stream's endpoint in the background. Call it at any time inside `monitor`, even
// from a halt handler.
pub fn register(take stream: Stream) uses tasks, Endpoints.fetch {
  _ = runs.start(() => watch(stream))
}

fn watch(stream: Stream) {
  var counted = Counts {}
  loop {
    if poll(stream.endpoint, stream.timeout) is :report(latest) {
      counted.add(latest, stream.thresholds)
      if counted.have_reached(stream.window) { return stream.halt() }
    }

    if tasks.sleep(stream.interval) is not :woke { return }
  }
}

type Poll = report(Report) | unusable(Text)

fn poll(endpoint: Url, timeout: Period) -> Poll {
  match tasks.limit_waits(timeout, () => Endpoints.fetch(endpoint)) {
    :body(body) =>
      :report(Report.parse(body) catch json.Error(e) { return :unusable("malformed report: {e}") })
    :unreachable(reason) => :unusable(reason)
    :timed_out | :canceled => :unusable("no answer within {timeout}")
    :malformed => :unusable("the call broke")
  }
}
