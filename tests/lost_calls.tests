// Halting, while a simulation loses, delays and breaks the calls around it.

import breaker
import tasks
import web { Http }
import ./helpers { FakePlayer, Player, stream }

with Http = web.FakeHttp {}, Player = FakePlayer {}

test "whichever calls are lost, late or panic, just the degraded streams are halted, once each" {
  for (name, loss) in [("a", 0.5), ("b", 0.5), ("healthy", 0.0)] {
    Http.by_url["http://relay.example/{name}"] =
      web.reply(200, "\{\"loss_fraction\": {loss}, \"round_trip_ms\": 900}")
  }

  // A simulated cancel ends a stream's task just as `unregister` does, and no code could tell them
  // apart. stopping.tests covers that.
  simulate(except: [:cancel], () => breaker.monitor(() => {
    healthy = breaker.register(stream("healthy", 2))
    for name in ["a", "b"] { _ = breaker.register(stream(name, 2)) }
    _ = tasks.sleep(5s)
    healthy.unregister()
  }))

  // This looks at the calls, since a simulation may panic inside one, and a handler isn't retried.
  expect Player.halt.calls.map(call => call.args.name).sorted() == ["a", "b"]
}
