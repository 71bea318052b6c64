// An endpoint may hold a stream key, which the log must never show. These run the real HTTP client,
// which has lines of its own.

import breaker { Stream }
import client
import fake_net
import system { FakeLog }
import test_peers { Step, response_steps }
import web { Http }
import ./helpers { FakePlayer, Player, monitor_for, stream }
import ./http_helpers { redirect, send_and_close, with_relay }

with Log = FakeLog.new(), Player = FakePlayer {}
with fake_net, Http = client.new_pool()

type Trouble = not_found | redirected | echo | echo_in_field | cut_off | not_http | reset | silence

// Wherever it can, the relay repeats the path that it was asked for.
fn Trouble.steps(self, path: Str) -> List<Step> {
  match self {
    :not_found => response_steps(0, 404, "no stream at {path}")
    :redirected => redirect(302, "http://other.example{path}")
    :echo => response_steps(0, 200, "{path} has ended")
    :echo_in_field => response_steps(0, 200, "\{\"loss_fraction\": \"{path}\"}")
    :cut_off => send_and_close("HTTP/1.1 200 OK\r\ncontent-length: 999\r\n\r\n{path}")
    :not_http => send_and_close("{path}\r\n\r\n")
    :reset => [Step { action: :reset }]
    :silence => []
  }
}

fn expect_no_key_in_log(endpoint: Url, trouble: Trouble) {
  _ = with_relay(
    path => trouble.steps(path),
    () => {
      _ = monitor_for(20s, () => {
        _ = breaker.register(Stream { ..stream("news", 1), endpoint })
      })
    },
  )

  expect Log.lines.count(line => line.starts_with("breaker: no reports for news: ")) == 1
  expect Log.lines.filter(line => line.contains("sesame")).is_empty()
}

test "whatever goes wrong at the relay, a stream key stays out of the log" {
  expect_no_key_in_log("http://relay.example/sesame?key=sesame", each(Trouble.all))
}

test "a stream key stays out of the log when the request can't be sent" {
  endpoint: Url = each("http://relay.example:81/sesame", "https://relay.example/sesame", "/sesame")
  expect_no_key_in_log(endpoint, :not_found)
}
