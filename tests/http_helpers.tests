// Relays on a simulated network, for the tests that run the real HTTP client. FakeHttp won't do for
// those, since it follows no redirect, takes no time and logs nothing.

import breaker { Registration, Status, Stream }
import net { Net }
import tasks
import test_peers { Step, send, with_peers }
import tls { Tls }
import ./helpers { monitor_for, stream }

// Runs `program` beside a relay that answers by `respond`. Returns the path of each request.
pub fn with_relay(respond: fn(Str) -> List<Step>, program: concurrent fn()) -> List<Text> {
  var paths = List<Text>()
  _ = with_peers(1h, [test_peers.Server { port: 80 }], [], (_, received) => {
    request = test_peers.read_http_message(edit received) else return []
    path = request.split(' ').get(1) else panic("a request has a path")
    paths.push(path)
    respond(path)
  }, program)

  paths
}

pub fn send_and_close(text: Str) -> List<Step> { [send(0, text), Step { action: :close }] }

pub fn redirect(status: Int, to: Str) -> List<Step> {
  [send(0, "HTTP/1.1 {status} Moved\r\nlocation: {to}\r\ncontent-length: 0\r\n\r\n")]
}

// It closes the connection after each answer. Only a shutdown sends TLS's closing message first.
pub data Relay { is_secure: Bool = true, shuts_down: Bool = false }

// Each answer is what follows the status line.
fn Relay.serve(self, listener: net.Conn, answers: [Text]) {
  :ok(identity) = Tls.load_identity("relay.crt", "relay.key") else panic("the fake reads no keys")
  for answer in answers {
    :ok(conn) = Net.accept(listener) else return
    if @is_secure { expect Tls.accept(conn, identity, [], none) is :secured }
    expect test_peers.receive_http_message(conn) is not none
    _ = Net.write(conn, "HTTP/1.1 200 OK\r\n{answer}")
    if @shuts_down { _ = Net.shutdown(conn) }
  }
}

// Watches a stream until just after the time for its last answer, and returns its status.
pub fn Relay.watch(self, answers: [Text]) -> Status? {
  endpoint: Url = if @is_secure { "https://relay.example/a" } else { "http://relay.example/a" }
  listener = net.listen("0.0.0.0", if @is_secure { 443 } else { 80 })
  var registration: Registration? = none
  _ = tasks.all(
    () => monitor_for(answers.size * 1s - 500ms, () => {
      registration = breaker.register(Stream { ..stream("a", 3), endpoint })
    }),
    () => @serve(listener, answers),
  )

  registration?.status()
}

pub type Framing = length | chunks | close

// `missing` bytes are left off the end of what the relay meant to send.
pub fn Framing.answer(self, body: Str, missing: Size) -> Text {
  whole = match self {
    :length => "content-length: {body.size}\r\n\r\n{body}"
    :chunks => "transfer-encoding: chunked\r\n\r\n{body.size.hex(1)}\r\n{body}\r\n0\r\n\r\n"
    :close => "\r\n{body}"
  }

  copy whole[..whole.size - missing]
}
