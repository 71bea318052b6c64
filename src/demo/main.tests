// An importer's tests can script the package's fake endpoints, as these do.

import breaker { Endpoints, Reply }
import tasks
import web { Http }

with breaker
with Http = web.FakeHttp { replies: [web.reply(503), web.reply(204)] }

const bad: Reply = :report(0.2, 800ms)

test "a degraded stream is stopped at its relay, even if the first request fails" {
  news: Url = "http://relay.example/streams/news/report"
  Endpoints.script(news, [bad, :unreachable, bad, :body("oops"), bad])
  tasks.limit_waits(1m, () => {
    breaker.monitor(() => { _ = breaker.register(stream("http://relay.example", "news")) })
  })

  expect Endpoints.dial_count(news) == 5
  expect Http.sent.map(sent => sent.url) == List.filled(2, "http://relay.example/streams/news/halt")
}
