// What the log says of a relay that keeps repeating itself, and when it says so.

import breaker { Endpoints, Reply }
import ./helpers { FakePlayer, Player, bad_numbered, endpoint, good_numbered, monitor_for, stream }

// Keeps each line with the time since the test began.
shared data TimedLog { started: MonotonicTime, lines: List<(Duration, Text)> = [] }

TimedLog is Log {
  fn line(edit self, line: LogLine) { @lines.push((Clock.monotonic() - @started, "{line}")) }
  forward record, is_enabled
}

with breaker
with Player = FakePlayer {}, Log = TimedLog { started: Clock.monotonic() }

const frozen = "breaker: no reports for news: only repeats for 30s"
const down = `breaker: no reports for news: unreachable: "connection refused"`
const resumed = "breaker: reports for news have resumed"

// Polls a stream with a window of 3 once a second, until it's halted or the replies are used up.
fn play(replies: [Reply]) {
  Endpoints.script(endpoint("news"), replies)
  _ = monitor_for(replies.size * 1s - 500ms, () => { _ = breaker.register(stream("news", 3)) })
}

// A new good report every 10 s, for ten minutes.
fn slow_relay() -> List<Reply> { List.filled_by(600, second => good_numbered(second / 10)) }

test "a frozen relay is logged once, after 30 s, and its count is kept" {
  play(List.filled(600, bad_numbered(7)) + [8, 9, 10].map(bad_numbered))
  expect Log.lines == [(30s, frozen), (600s, resumed)]
  expect Player.halted == ["news"]
  expect Endpoints.dial_count(endpoint("news")) == 602
}

test "caches that take turns with old reports are frozen too" {
  play(List.filled_by(100, second => good_numbered(second % 2)))
  expect Log.lines == [(31s, frozen)]
}

test "a relay that publishes every 10 s isn't logged" {
  play(slow_relay())
  expect Log.lines.is_empty()
}

test "after a long outage, only a new report says that reports have resumed" {
  play(
    [good_numbered(7)].list() + List.filled(60, Reply.unreachable) + [7, 7, 7, 8].map(good_numbered)
  )
  expect Log.lines == [(1s, down), (64s, resumed)]
}

test "after a short outage a repeat will do, but it doesn't start the 30 s again" {
  play([good_numbered(7), :unreachable].list() + List.filled(60, good_numbered(7)))
  expect Log.lines == [(1s, down), (2s, resumed), (30s, frozen)]
}
