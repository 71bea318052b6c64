// How a relay marks the end of its body. These run the real HTTP client on a simulated network.

import breaker { Registration, Status, Stream }
import client
import fake_net
import net { Net }
import tasks
import test_peers
import tls { Tls }
import web { Http }
import ./helpers { FakePlayer, Player, TimedLog, bad_report, monitor_for, status, stream }

with Log = TimedLog { started: Clock.monotonic() }, Player = FakePlayer {}
with fake_net, Http = client.new_pool(quiet: true)

// It closes the connection after each answer. Only a shutdown sends TLS's closing message first.
data Relay { is_secure: Bool = true, shuts_down: Bool = false }

// Each answer is what follows the status line.
fn Relay.serve(self, listener: net.Conn, answers: [Text]) {
  :ok(identity) = Tls.load_identity("relay.crt", "relay.key") else panic("the fake reads no keys")
  for answer in answers {
    :ok(conn) = Net.accept(listener) else return
    if @is_secure { expect Tls.accept(conn, identity, [], none) is :secured }
    expect test_peers.receive_http_message(conn) is not none
    _ = Net.write(conn, "HTTP/1.1 200 OK\r\n{answer}")
    if @shuts_down { _ = Net.shutdown(conn) }
  }
}

// Watches a stream until just after the time for its last answer, and returns its status.
fn Relay.watch(self, answers: [Text]) -> Status? {
  endpoint: Url = if @is_secure { "https://relay.example/a" } else { "http://relay.example/a" }
  listener = net.listen("0.0.0.0", if @is_secure { 443 } else { 80 })
  var registration: Registration? = none
  _ = tasks.all(
    () => monitor_for(answers.size * 1s - 500ms, () => {
      registration = breaker.register(Stream { ..stream("a", 3), endpoint })
    }),
    () => @serve(listener, answers),
  )

  registration?.status()
}

test "an HTTPS relay that gives no length and just closes is heard" {
  expect Relay {}.watch(List.filled(3, "\r\n{bad_report}")) == status(:halted, 3, 3)
  expect Player.halted == ["a"] and Log.lines.is_empty()
}

test "a report from it that stops before the closing brace changes neither count" {
  whole = "\r\n{bad_report}"
  expect Relay {}.watch([whole, whole.trim_suffix("}"), whole, whole]) == status(:halted, 3, 3)
  expect Player.halted == ["a"] and Log.lines.map(((time, _)) => time.seconds()) == [1, 2]
  expect Log.lines[0].1.starts_with("breaker: no reports for a: malformed report: ")
  expect Log.lines[1].1 == "breaker: reports for a have resumed"
}

type Framing = length | chunks | close

// `missing` bytes are left off the end of what the relay meant to send.
fn Framing.answer(self, body: Str, missing: Size) -> Text {
  whole = match self {
    :length => "content-length: {body.size}\r\n\r\n{body}"
    :chunks => "transfer-encoding: chunked\r\n\r\n{body.size.hex(1)}\r\n{body}\r\n0\r\n\r\n"
    :close => "\r\n{body}"
  }

  copy whole[..whole.size - missing]
}

// The spaces after the report make it possible to cut a body and leave its report whole.
test "however a relay ends its body, a whole report is counted and one that's cut short isn't" {
  relay = Relay { is_secure: each(false, true), shuts_down: each(false, true) }
  (framing, spaces) = (each(Framing.all), each(0, 9))
  missing = each(0, 1, 3, 9, 10, 20, bad_report.size)
  is_whole = missing == 0 or (framing is :close and missing <= spaces)
  count = if is_whole { 2 } else { 1 }
  answers = [0, missing].map(size => framing.answer(bad_report + " ".repeat(spaces), size))
  expect relay.watch(answers) == status(:stopped, count, count)
  expect Log.lines.size == if is_whole { 0 } else { 1 }
}

test "however a relay ends its body, it may have 262,144 bytes and no more" {
  relay = Relay { is_secure: each(false, true), shuts_down: each(false, true) }
  (framing, size) = (each(Framing.all), each(262_144, 262_145))
  count = if size == 262_144 { 1 } else { 0 }
  expect relay.watch([framing.answer(bad_report.pad_end(size), 0)])
    == status(:stopped, count, count)
}
