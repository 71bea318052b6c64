// Clearing a stream's counts.

import breaker { Channel, Endpoints, Stream }
import tasks
import ./helpers {
  Book, Entries, FakePlayer, Player, TimedLog, bad, bad_numbered, cleared, dials, endpoint, good,
  good_numbered, handled, holding, join, lossy, lost, monitor_for, now, numbered, released, resumed,
  script, slow, status, status_of, stream, wait_until,
}

with breaker
with Player = FakePlayer {}, Book = Entries {}, Log = TimedLog { started: Clock.monotonic() }

fn start(name: Str) { Book.put(name, breaker.register(stream(name, 3))) }
fn clear(name: Str) -> Bool { Book.get(name).clear() }

test "a cleared stream is halted only after a full window since the clear" {
  script("a", [(20, bad)])
  expect monitor_for(1m, () => {
    start("a")
    wait_until(1.5s)
    expect status_of("a") == status(:watching, 2, 2)
    expect clear("a") and status_of("a") == status(:watching, 0, 0)
  })

  expect now() == 4s and dials("a") == 5 and status_of("a") == status(:halted, 3, 3)
  expect Player.halted == ["a"] and Log.lines.is_empty()
}

test "only the latest clear counts, even one before the first poll" {
  script("a", [(20, bad)])
  expect monitor_for(1m, () => {
    start("a")
    expect clear("a")
    for time in [1.5s, 3.5s, 4.5s] {
      wait_until(time)
      expect clear("a")
    }
  })

  expect now() == 7s and status_of("a") == status(:halted, 3, 3)
}

test "a cleared stream that's stopped keeps the counts that it has had since" {
  (time, loss, round_trip) = each((1.7s, 0, 0), (2.5s, 1, 1), (3.5s, 2, 0), (5.5s, 4, 1))
  script("a", [(3, bad), (2, lossy), (1, bad)])
  expect monitor_for(1m, () => {
    start("a")
    wait_until(1.5s)
    expect clear("a")
    wait_until(time)
    Book.get("a").unregister()
  })

  expect status_of("a") == status(:stopped, loss, round_trip)
}

test "a ready member that's cleared stays ready, and keeps its place" {
  script("main", [(20, bad)])
  script("backup", [(20, slow)])
  script("spare", [(20, good)])
  news = Channel("news")
  _ = monitor_for(5s, () => {
    join(news, "main")
    wait_until(0.5s)
    join(news, "backup")
    wait_until(0.6s)
    join(news, "spare")
    wait_until(1.7s)
    expect status_of("backup") == status(:watching, 0, 2)
    expect clear("backup") and status_of("backup") == status(:watching, 0, 0)
    expect status_of("main") == status(:watching, 2, 2)
  })

  expect Log.lines == [(2s, handled(3, `"backup spare"`))]
}

test "a clear doesn't make a lossy member ready, and one that's only slow will do" {
  script("main", [(20, bad)])
  script("backup", [(20, lossy)])
  script("spare", [(20, :report(0.05, 900ms))])
  news = Channel("news")
  _ = monitor_for(5s, () => {
    join(news, "main")
    wait_until(0.5s)
    join(news, "backup")
    wait_until(0.6s)
    join(news, "spare")
    wait_until(1.7s)
    expect clear("backup")
  })

  expect Log.lines == [(2s, handled(3, "spare"))]
}

test "a clear that ends a hold is logged at once, and no other clear is" {
  script("main", [(20, bad)])
  _ = monitor_for(9s, () => {
    join(Channel("news"), "main")
    wait_until(4.5s)
    expect status_of("main") == status(:held, 5, 5)
    expect clear("main") and status_of("main") == status(:watching, 0, 0)
    wait_until(4.7s)
    expect clear("main")
    wait_until(7.5s)
    expect status_of("main") == status(:held, 3, 3)
  })

  // That hold ended with the monitor.
  expect not clear("main")
  expect Log.lines == [(2s, holding("main")), (4.5s, cleared("main")), (7s, holding("main"))]
}

test "a clear doesn't make a held member ready" {
  script("main", [(20, bad)])
  script("backup", [(3, bad), (20, good)])
  news = Channel("news")
  _ = monitor_for(9s, () => {
    join(news, "main")
    wait_until(0.5s)
    join(news, "backup")
    wait_until(2.7s)
    expect clear("backup") and status_of("backup") == status(:watching, 0, 0)
    expect news.ready().is_empty()
    wait_until(3.1s)
    expect status_of("main") == status(:held, 4, 4)
  })

  expect status_of("main") == status(:halted, 5, 5)
  expect Log.lines == [
    (2s, holding("main")),
    (2.5s, holding("backup")),
    (2.7s, cleared("backup")),
    (4s, released("main")),
    (4s, handled(5, "backup")),
  ]
}

test "a clear's line quotes an odd name, as the hold's did" {
  script("a", [(20, bad)])
  _ = monitor_for(1.5s, () => {
    registration =
      breaker.register(Stream { ..stream("a", 1), name: "late\nnews" }, Channel("news"))
    wait_until(0.5s)
    expect registration.clear()
  })

  quoted = `"late\x0anews"`
  expect Log.lines == [(0s, holding(quoted)), (0.5s, cleared(quoted)), (1s, holding(quoted))]
}

data SlowRelay {}

SlowRelay is Endpoints {
  fn fetch(self, url: Url) -> Endpoints.fetch {
    if tasks.sleep(0.4s) is not :woke { return :canceled }
    Endpoints.fetch(url)
  }
}

test "a poll that was under way brings the first report after a clear" {
  script("a", [(20, bad)])
  with Endpoints = SlowRelay {} {
    expect monitor_for(1m, () => {
      start("a")
      wait_until(3s)
      expect clear("a")
      wait_until(3.199s)
      expect status_of("a") == status(:watching, 0, 0)
      wait_until(3.201s)
      expect status_of("a") == status(:watching, 1, 1)
    })
  }

  expect now() == 6s and dials("a") == 5 and Player.halted == ["a"]
}

fn try_to_clear(name: Str) { Player.halt("cleared at {now()}: {clear(name)}") }

test "a halted or stopped stream is left as it is" {
  for name in ["a", "b"] { script(name, [(20, bad)]) }
  expect monitor_for(1m, () => {
    Book.put("a", breaker.register(Stream { ..stream("a", 3), halt: () => try_to_clear("a") }))
    start("b")
    wait_until(1.5s)
    Book.get("b").unregister()
    expect not clear("b")
    wait_until(10s)
  })

  expect not clear("b") and Player.halted == ["cleared at 2s: false"]
  expect status_of("a") == status(:halted, 3, 3) and status_of("b") == status(:stopped, 2, 2)
  expect dials("a") == 3 and dials("b") == 2 and Log.lines.is_empty()
}

test "a handler can clear another stream" {
  for name in ["a", "b"] { script(name, [(20, bad)]) }
  expect monitor_for(1m, () => {
    start("a")
    wait_until(1.5s)
    _ = breaker.register(Stream { ..stream("b", 1), halt: () => try_to_clear("a") })
  })

  expect now() == 4s and Player.halted == ["cleared at 1.5s: true", "a"]
}

test "an outage that's already logged isn't logged again after a clear" {
  script("a", [(2, bad), (3, :unreachable), (20, bad)])
  expect monitor_for(1m, () => {
    start("a")
    wait_until(2.5s)
    expect clear("a")
  })

  expect now() == 7s and Player.halted == ["a"]
  expect Log.lines == [(2s, lost("a")), (5s, resumed("a"))]
}

test "clearing doesn't wait or dial, or keep a stream from being unregistered" {
  script("a", [(20, good)])
  script("b", [(20, :silent)])
  expect monitor_for(1h, () => {
    streams = ["a", "b"].map(name => breaker.register(Stream {
      ..stream(name, 3),
      interval: 1m,
      timeout: 1m,
    }))

    wait_until(0.2s)
    for registration in streams { expect registration.clear() and now() == 0.2s }
    wait_until(0.5s)
    for registration in streams { registration.unregister() }
  })

  expect now() == 0.5s and dials("a") == 1 and dials("b") == 1 and Log.lines.is_empty()
}

test "a report that was counted before a clear isn't counted again" {
  repeat = each(bad_numbered(1), bad_numbered(2), numbered(2, 0.3, 900.0))
  Endpoints.script(endpoint("a"), [1, 2].map(bad_numbered))
  Endpoints.script(endpoint("a"), [repeat].list() + [3, 1, 4, 5].map(bad_numbered))
  expect monitor_for(1m, () => {
    start("a")
    wait_until(1.5s)
    expect clear("a")
    wait_until(2.5s)
    expect status_of("a") == status(:watching, 0, 0)
  })

  expect now() == 6s and status_of("a") == status(:halted, 3, 3)
}

test "a frozen relay is logged once and on time, however often its stream is cleared" {
  script("a", [(100, good_numbered(7))])
  news = Channel("news")
  _ = monitor_for(99.5s, () => {
    join(news, "a")
    for round in 0..10 {
      wait_until(round * 10s + 0.5s)
      expect clear("a")
      wait_until(round * 10s + 1.5s)
      expect news.ready().size == if round < 3 { 1 } else { 0 }
    }
  })

  expect Log.lines == [(30s, "breaker: no reports for a: only repeats for 30s")]
}

test "a repeat of a bad report doesn't make a cleared member ready" {
  script("a", [(3, bad_numbered(7)), (1, good_numbered(8))])
  news = Channel("news")
  _ = monitor_for(4s, () => {
    join(news, "a")
    wait_until(0.5s)
    expect clear("a")
    wait_until(2.5s)
    expect news.ready().is_empty()
    wait_until(3.5s)
    expect news.ready() == ["a"]
  })
}
