// Degrades all 5,000 members of a channel at once and then clears them, after 100,000 others have
// come, been cleared and gone. It runs in real time, since simulated time doesn't count the
// monitor's work.

import breaker { Channel, Endpoints, Registration, Stream, Thresholds }
import tasks

const count = 5000
const needs = 100
const earlier_rounds = 20

// Every report is good until this time, and bad from then on.
data Relay { degrades_at: MonotonicTime }

Relay is Endpoints {
  fn fetch(self, _endpoint: Url) -> Endpoints.fetch {
    reading = if Clock.monotonic() < @degrades_at { 0.0 } else { 0.5 }
    :body("\{\"loss_fraction\": {reading}, \"round_trip_ms\": 900}".into_bytes())
  }
}

data Mismatch { step: Text, found: Int }

fn fill(channel: Channel) -> List<Registration> {
  List.filled_by(
    count,
    index => breaker.register(
      Stream {
        name: "m{index}",
        endpoint: "http://relay.example/a",
        thresholds: Thresholds { loss: 0.05, round_trip: 300ms },
        window: 1,
        halt: () => {},
      },
      channel,
    ),
  )
}

// Waits up to 10 s for `measure` to give this number.
fn wait_for(step: Str, wanted: Int, measure: fn() -> Int) {
  deadline = Clock.monotonic() + 10s
  while measure() != wanted {
    if Clock.monotonic() > deadline or tasks.sleep(10ms) is not :woke {
      fail Mismatch { step, found: measure() }
    }
  }
}

fn clear_all(members: [Registration], live: Int) {
  var cleared = 0
  for member in members {
    if member.clear() and member.status().state is :watching { cleared += 1 }
  }

  if cleared != live { fail Mismatch { step: "cleared", found: cleared } }
}

fn main() {
  news = Channel("news", needs)
  with Endpoints = Relay { degrades_at: Clock.monotonic() + 24h } {
    breaker.monitor(
      () => for _ in 0..earlier_rounds {
        members = fill(news)
        wait_for("ready", count, () => news.ready().size)
        clear_all(members, count)
        wait_for("still ready", count, () => news.ready().size)
        for member in members { member.unregister() }
      }
    )
  }

  with Endpoints = Relay { degrades_at: Clock.monotonic() + 5s } {
    breaker.monitor(() => {
      members = fill(news)
      wait_for("ready", count, () => news.ready().size)
      wait_for("held", needs, () => members.count(member => member.status().state is :held))
      wait_for("halted", count - needs, () => members.count(m => m.status().state is :halted))
      clear_all(members, needs)
      wait_for("held again", needs, () => members.count(member => member.status().state is :held))
      for member in members { member.unregister() }
    })
  }
}
