// A body may have 262,144 bytes at most, whichever provider brings it.

import breaker { Endpoints, Stream }
import client
import fake_net
import system { FakeLog }
import test_peers { send }
import web { Http }
import ./helpers { FakePlayer, Player, bad_report, good_report, monitor_for, status, stream }
import ./http_helpers { Framing, Relay, send_and_close, with_relay }

with Http = web.FakeHttp {}, Player = FakePlayer {}, Log = FakeLog.new()

fn expect_only_the_second_halts() {
  started = Clock.monotonic()
  expect monitor_for(1m, () => { _ = breaker.register(stream("a", 1)) })
  expect Clock.monotonic() - started == 1s
  expect Player.halted == ["a"]
  expect Log.lines.size == 2 and Log.lines[0].contains("too large")
}

test "over HTTP, a report of 262,145 bytes is too large, and one of 262,144 isn't" {
  Http.replies = [262_145, 262_144].map(size => web.reply(200, bad_report.pad_end(size)))
  expect_only_the_second_halts()
}

shared data OwnProvider { bodies: Deque<Text> }

OwnProvider is Endpoints {
  fn fetch(edit self, _endpoint: Url) -> Endpoints.fetch {
    body = @bodies.pop_front() else return :unreachable("no more")
    :body(body.into_bytes())
  }
}

test "the same goes for a provider of the importer's own" {
  bodies = Deque.of([262_145, 262_144].map(size => bad_report.pad_end(size)))
  with Endpoints = OwnProvider { bodies } { expect_only_the_second_halts() }
}

test "a body that's too large changes neither count" {
  too_large = each(bad_report, good_report).pad_end(262_145)
  bodies: List<Text> = [bad_report, too_large, bad_report]
  started = Clock.monotonic()
  with Endpoints = OwnProvider { bodies: Deque.of(bodies) } {
    expect monitor_for(1m, () => { _ = breaker.register(stream("a", 2)) })
  }

  expect Clock.monotonic() - started == 2s
}

test "a report with other fields is read up to 262,144 bytes, and no further" {
  size = each(1000, 262_144, 262_145, 16 << 20, (16 << 20) + 1)
  start = bad_report.trim_suffix("}") + `, "padding": "`
  Http.replies = [web.reply(200, start + "x".repeat(size - start.size - 2) + `"}`)]
  _ = monitor_for(1s, () => { _ = breaker.register(stream("a", 1)) })
  expect Player.halted.size == if size <= 262_144 { 1 } else { 0 }
}

// The relay never finishes, so a client that went on reading would log a timeout.
test "a body is given up on at the limit, however its length is given"
    with fake_net, Http = client.new_pool() {
  status = each(200, 503)
  framing =
    each("content-length: 16000000\r\n\r\n", "transfer-encoding: chunked\r\n\r\nf42400\r\n", "\r\n")
  _ = with_relay(
    _ => [send(0, "HTTP/1.1 {status} \r\n{framing}{bad_report.pad_end(262_145)}")],
    () => {
      _ = monitor_for(10s, () => {
        _ = breaker.register(Stream { ..stream("a", 1), interval: 1h })
      })
    },
  )

  expect Player.halted.is_empty()
  reason = "status {status}, with a body that's too large: over 262144 bytes"
  expect Log.lines.filter(line => not line.starts_with("client: "))
    == ["breaker: no reports for a: unreachable: \"{reason}\""]
}

test "the limit is on the body alone, and not on its headers or chunk marks"
    with fake_net, Http = client.new_pool() {
  body = bad_report.pad_end(262_144)
  rest = each(
    "content-length: 262144\r\n\r\n{body}",
    "transfer-encoding: chunked\r\n\r\n40000\r\n{body}\r\n0\r\n\r\n",
    "\r\n{body}",
  )
  _ = with_relay(
    _ => send_and_close("HTTP/1.1 200 OK\r\n{rest}"),
    () => {
      _ = monitor_for(1s, () => { _ = breaker.register(stream("a", 1)) })
    },
  )

  expect Player.halted == ["a"]
}

test "however a relay ends its body, it may have 262,144 bytes and no more"
    with fake_net, Http = client.new_pool() {
  relay = Relay { is_secure: each(false, true), shuts_down: each(false, true) }
  (framing, size) = (each(Framing.all), each(262_144, 262_145))
  count = if size == 262_144 { 1 } else { 0 }
  expect relay.watch([framing.answer(bad_report.pad_end(size), 0)])
    == status(:stopped, count, count)
}
