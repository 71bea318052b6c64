// What the default provider asks for and accepts. These fake the HTTP below it, or the network.

import breaker { Stream }
import client
import fake_net
import test_peers { response_steps }
import web { Http }
import ./helpers { FakePlayer, Player, bad_report, good_report, monitor_for, stream }
import ./http_helpers { redirect, with_relay }

with Http = web.FakeHttp {}, Player = FakePlayer {}

test "each poll is a GET of the stream's endpoint" {
  Http.by_url["http://relay.example/a"] = web.reply(200, bad_report)
  expect monitor_for(1m, () => { _ = breaker.register(stream("a", 2)) })
  expect Player.halted == ["a"]
  expect Http.sent.map(sent => "{sent.method} {sent.url}")
    == ["GET http://relay.example/a", "GET http://relay.example/a"]
}

test "a call that doesn't end in a 2xx changes neither count, whatever its body" {
  body = each(good_report, bad_report)
  gap: web.SendResult = each(
    web.reply(302, body),
    web.reply(404, body),
    web.reply(503, body),
    :timed_out,
    :invalid("no such scheme"),
  )
  Http.replies = [web.reply(200, bad_report), gap, web.reply(200, bad_report)]
  expect monitor_for(1m, () => { _ = breaker.register(stream("a", 2)) })
  expect Http.sent.size == 3
}

// A 204 has no body.
test "any 2xx can bring a report" {
  Http.replies = [web.reply(each(200, 201, 202, 203, 206, 299), bad_report)]
  expect monitor_for(1s, () => { _ = breaker.register(stream("a", 1)) })
  expect Player.halted == ["a"]
}

// The client never follows one that leaves the endpoint's path, so this one stays below it.
test "a redirect isn't followed" with fake_net, Http = client.new_pool() {
  status = each(301, 302, 303, 307, 308)
  paths = with_relay(
    path => if path == "/a" {
      redirect(status, "/a/b")
    } else {
      response_steps(0, 200, bad_report)
    },
    () => {
      _ = monitor_for(2.5s, () => { _ = breaker.register(stream("a", 1)) })
    },
  )

  expect paths == ["/a", "/a", "/a"]
  expect Player.halted.is_empty()
}

// The client's default limit is 10 s.
test "a slow answer counts just if it comes within the stream's own timeout"
    with fake_net, Http = client.new_pool() {
  (timeout, delay) = each((5s, 4s), (5s, 6s), (10m, 9m), (10m, 11m))
  paths = with_relay(
    _ => response_steps(delay.ms(), 200, bad_report),
    () => {
      _ = monitor_for(12m, () => {
        _ = breaker.register(Stream { ..stream("a", 1), timeout, interval: 1h })
      })
    },
  )

  expect paths == ["/a"]
  expect Player.halted.size == if delay < timeout { 1 } else { 0 }
}

test "requests that hang don't hold up another stream on the same relay"
    with fake_net, Http = client.new_pool() {
  _ = with_relay(
    path => if path == "/a" { response_steps(0, 200, bad_report) } else { [] },
    () => {
      _ = monitor_for(2.5s, () => {
        for index in 0..100 {
          _ = breaker.register(Stream { ..stream("{index}", 1), timeout: 1h })
        }

        _ = breaker.register(stream("a", 3))
      })
    },
  )

  expect Player.halted == ["a"]
}
