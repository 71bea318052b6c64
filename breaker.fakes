// Report endpoints that a test can script. A test that says `with breaker` gets them.

import sim { Sim }

// What an endpoint does when it's dialed once.
pub type Reply =
  | report(loss: Fraction, round_trip: RoundTrip)
  | body(Text)  // sends exactly this, such as a malformed report
  | unreachable
  | silent  // doesn't answer for a day

// An endpoint is unreachable if it has no script, or has used it up.
pub shared type FakeEndpoints {
  scripts: Map<Text, Deque<Reply>> = Map(),
  dials: Map<Text, Int> = Map(),
}

with Endpoints = replaceable(FakeEndpoints {})

// Adds replies to the end of an endpoint's script. Each dial uses one.
pub fn FakeEndpoints.script(edit self, endpoint: Url, replies: [Reply]) {
  edit script = @scripts.get_or_insert(Str(endpoint), Deque())
  for reply in replies { script.push_back(reply) }
}

// How many times an endpoint has been dialed.
pub fn FakeEndpoints.dial_count(self, endpoint: Url) -> Int { @dials.get(Str(endpoint)) else 0 }

fn FakeEndpoints.next_reply(edit self, endpoint: Url) -> Reply? {
  edit script = try @scripts.get(Str(endpoint))
  script.pop_front()
}

pub FakeEndpoints is Endpoints {
  fn fetch(edit self, endpoint: Url) -> Endpoints.fetch {
    @dials.increment(Str(endpoint))
    match @next_reply(endpoint) else :unreachable {
      :report(loss, round_trip) => {
        round_trip_ms = F64(round_trip.micros()) / 1000.0
        :body(json.encode(Report { loss_fraction: loss, round_trip_ms }).into_bytes())
      }
      :body(text) => :body(copy text.bytes)
      :unreachable => :unreachable("connection refused")
      :silent => {
        Sim.delay(24h.ms())
        :unreachable("connection reset")
      }
    }
  }
}
