// Watches the streams that are named on the command line, all on the relay at RELAY_URL, and tells
// the relay to stop any that degrade. relay.py, beside this file, is a relay to try it on.

import breaker
import settings
import web

fn main() {
  relay = settings.url("RELAY_URL") else fail settings.invalid("RELAY_URL", "it isn't set")
  names = Env.args().map(arg => arg.text())
  breaker.monitor(() => {
    for name in names { _ = breaker.register(stream(relay, name)) }
  })
}

pub fn stream(relay: Url, name: Str) -> breaker.Stream {
  breaker.Stream {
    name,
    endpoint: "{relay}/streams/{name}/report",
    thresholds: breaker.Thresholds { loss: 0.05, round_trip: 300ms },
    window: 3,
    halt: () => stop_stream(relay, name),
  }
}

// The breaker calls a handler just once, so the handler does its own retrying.
fn stop_stream(relay: Url, name: Str) {
  _ = {
    api = web.Client { site: web.site(relay), retry: web.Retry { max_attempts: 3 } }
    api.post("/streams/{name}/halt", :empty, effect: :repeatable)
  } catch e {
    Log.line("couldn't halt {name}: {e}")
    return
  }

  Console.print("halted {name}")
}
