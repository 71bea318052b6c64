// How a relay marks the end of its body. These run the real HTTP client on a simulated network.

import client
import fake_net
import web { Http }
import ./helpers { FakePlayer, Player, TimedLog, bad_report, status }
import ./http_helpers { Framing, Relay }

with Log = TimedLog { started: Clock.monotonic() }, Player = FakePlayer {}
with fake_net, Http = client.new_pool(quiet: true)

test "an HTTPS relay that gives no length and just closes is heard" {
  expect Relay {}.watch(List.filled(3, "\r\n{bad_report}")) == status(:halted, 3, 3)
  expect Player.halted == ["a"] and Log.lines.is_empty()
}

test "a report from it that stops before the closing brace changes neither count" {
  whole = "\r\n{bad_report}"
  expect Relay {}.watch([whole, whole.trim_suffix("}"), whole, whole]) == status(:halted, 3, 3)
  expect Player.halted == ["a"] and Log.lines.map(((time, _)) => time.seconds()) == [1, 2]
  expect Log.lines[0].1.starts_with("breaker: no reports for a: malformed report: ")
  expect Log.lines[1].1 == "breaker: reports for a have resumed"
}

// The spaces after the report make it possible to cut a body and leave its report whole.
test "however a relay ends its body, a whole report is counted and one that's cut short isn't" {
  relay = Relay { is_secure: each(false, true), shuts_down: each(false, true) }
  (framing, spaces) = (each(Framing.all), each(0, 9))
  missing = each(0, 1, 3, 9, 10, 20, bad_report.size)
  is_whole = missing == 0 or (framing is :close and missing <= spaces)
  count = if is_whole { 2 } else { 1 }
  answers = [0, missing].map(size => framing.answer(bad_report + " ".repeat(spaces), size))
  expect relay.watch(answers) == status(:stopped, count, count)
  expect Log.lines.size == if is_whole { 0 } else { 1 }
}
