// A body may have 262,144 bytes at most, whichever provider brings it.

import breaker { Endpoints }
import system { FakeLog }
import web { Http }
import ./helpers { FakePlayer, Player, bad_report, good_report, monitor_for, stream }

with Http = web.FakeHttp {}, Player = FakePlayer {}, Log = FakeLog.new()

fn expect_only_the_second_halts() {
  started = Clock.monotonic()
  expect monitor_for(1m, () => { _ = breaker.register(stream("a", 1)) })
  expect Clock.monotonic() - started == 1s
  expect Player.halted == ["a"]
  expect Log.lines.size == 2 and Log.lines[0].contains("too large")
}

test "over HTTP, a report of 262,145 bytes is too large, and one of 262,144 isn't" {
  Http.replies = [262_145, 262_144].map(size => web.reply(200, bad_report.pad_end(size)))
  expect_only_the_second_halts()
}

shared data OwnProvider { bodies: Deque<Text> }

OwnProvider is Endpoints {
  fn fetch(edit self, _endpoint: Url) -> Endpoints.fetch {
    body = @bodies.pop_front() else return :unreachable("no more")
    :body(body.into_bytes())
  }
}

test "the same goes for a provider of the importer's own" {
  bodies = Deque.of([262_145, 262_144].map(size => bad_report.pad_end(size)))
  with Endpoints = OwnProvider { bodies } { expect_only_the_second_halts() }
}

test "a body that's too large changes neither count" {
  too_large = each(bad_report, good_report).pad_end(262_145)
  bodies: List<Text> = [bad_report, too_large, bad_report]
  started = Clock.monotonic()
  with Endpoints = OwnProvider { bodies: Deque.of(bodies) } {
    expect monitor_for(1m, () => { _ = breaker.register(stream("a", 2)) })
  }

  expect Clock.monotonic() - started == 2s
}
