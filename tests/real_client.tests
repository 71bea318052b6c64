// These tests run the real HTTP client on a simulated network, since FakeHttp follows no redirect,
// takes no time and logs nothing.

import breaker { Stream }
import client
import fake_net
import system { FakeLog }
import test_peers { Step, response_steps, send, with_peers }
import web { Http }
import ./helpers { FakePlayer, Player, bad_report, monitor_for, stream }

with Log = FakeLog.new(), Player = FakePlayer {}
with fake_net, Http = client.new_pool()

// Runs `program` beside a relay that answers by `respond`. Returns the path of each request.
fn with_relay(respond: fn(Str) -> List<Step>, program: concurrent fn()) -> List<Text> {
  var paths = List<Text>()
  _ = with_peers(1h, [test_peers.Server { port: 80 }], [], (_, received) => {
    request = test_peers.read_http_message(edit received) else return []
    path = request.split(' ').get(1) else panic("a request has a path")
    paths.push(path)
    respond(path)
  }, program)

  paths
}

fn send_and_close(text: Str) -> List<Step> { [send(0, text), Step { action: :close }] }

fn redirect(status: Int, to: Str) -> List<Step> {
  [send(0, "HTTP/1.1 {status} Moved\r\nlocation: {to}\r\ncontent-length: 0\r\n\r\n")]
}

// The client never follows one that leaves the endpoint's path, so this one stays below it.
test "a redirect isn't followed" {
  status = each(301, 302, 303, 307, 308)
  paths = with_relay(
    path => if path == "/a" {
      redirect(status, "/a/b")
    } else {
      response_steps(0, 200, bad_report)
    },
    () => {
      _ = monitor_for(2.5s, () => { _ = breaker.register(stream("a", 1)) })
    },
  )

  expect paths == ["/a", "/a", "/a"]
  expect Player.halted.is_empty()
}

// The client's default limit is 10 s.
test "a slow answer counts just if it comes within the stream's own timeout" {
  (timeout, delay) = each((5s, 4s), (5s, 6s), (10m, 9m), (10m, 11m))
  paths = with_relay(
    _ => response_steps(delay.ms(), 200, bad_report),
    () => {
      _ = monitor_for(12m, () => {
        _ = breaker.register(Stream { ..stream("a", 1), timeout, interval: 1h })
      })
    },
  )

  expect paths == ["/a"]
  expect Player.halted.size == if delay < timeout { 1 } else { 0 }
}

test "requests that hang don't hold up another stream on the same relay" {
  _ = with_relay(
    path => if path == "/a" { response_steps(0, 200, bad_report) } else { [] },
    () => {
      _ = monitor_for(2.5s, () => {
        for index in 0..100 {
          _ = breaker.register(Stream { ..stream("{index}", 1), timeout: 1h })
        }

        _ = breaker.register(stream("a", 3))
      })
    },
  )

  expect Player.halted == ["a"]
}

// The relay never finishes, so a client that went on reading would log a timeout.
test "a body is given up on at the limit, however its length is given" {
  status = each(200, 503)
  framing =
    each("content-length: 16000000\r\n\r\n", "transfer-encoding: chunked\r\n\r\nf42400\r\n", "\r\n")
  _ = with_relay(
    _ => [send(0, "HTTP/1.1 {status} \r\n{framing}{bad_report.pad_end(262_145)}")],
    () => {
      _ = monitor_for(10s, () => {
        _ = breaker.register(Stream { ..stream("a", 1), interval: 1h })
      })
    },
  )

  expect Player.halted.is_empty()
  reason = "status {status}, with a body that's too large: over 262144 bytes"
  expect Log.lines.filter(line => not line.starts_with("client: "))
    == ["breaker: no reports for a: unreachable: \"{reason}\""]
}

test "the limit is on the body alone, and not on its headers or chunk marks" {
  body = bad_report.pad_end(262_144)
  rest = each(
    "content-length: 262144\r\n\r\n{body}",
    "transfer-encoding: chunked\r\n\r\n40000\r\n{body}\r\n0\r\n\r\n",
    "\r\n{body}",
  )
  _ = with_relay(
    _ => send_and_close("HTTP/1.1 200 OK\r\n{rest}"),
    () => {
      _ = monitor_for(1s, () => { _ = breaker.register(stream("a", 1)) })
    },
  )

  expect Player.halted == ["a"]
}

type Trouble = not_found | redirected | echo | echo_in_field | cut_off | not_http | reset | silence

// Wherever it can, the relay repeats the path that it was asked for.
fn Trouble.steps(self, path: Str) -> List<Step> {
  match self {
    :not_found => response_steps(0, 404, "no stream at {path}")
    :redirected => redirect(302, "http://other.example{path}")
    :echo => response_steps(0, 200, "{path} has ended")
    :echo_in_field => response_steps(0, 200, "\{\"loss_fraction\": \"{path}\"}")
    :cut_off => send_and_close("HTTP/1.1 200 OK\r\ncontent-length: 999\r\n\r\n{path}")
    :not_http => send_and_close("{path}\r\n\r\n")
    :reset => [Step { action: :reset }]
    :silence => []
  }
}

fn expect_no_key_in_log(endpoint: Url, trouble: Trouble) {
  _ = with_relay(
    path => trouble.steps(path),
    () => {
      _ = monitor_for(20s, () => {
        _ = breaker.register(Stream { ..stream("news", 1), endpoint })
      })
    },
  )

  expect Log.lines.count(line => line.starts_with("breaker: no reports for news: ")) == 1
  expect Log.lines.filter(line => line.contains("sesame")).is_empty()
}

test "whatever goes wrong at the relay, a stream key stays out of the log" {
  expect_no_key_in_log("http://relay.example/sesame?key=sesame", each(Trouble.all))
}

test "a stream key stays out of the log when the request can't be sent" {
  endpoint: Url = each("http://relay.example:81/sesame", "https://relay.example/sesame", "/sesame")
  expect_no_key_in_log(endpoint, :not_found)
}
