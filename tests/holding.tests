// When a member of a channel is halted, when it's held, and what the log says of that.

import breaker { Channel, Endpoints, Reply, Stream }
import sim
import tasks
import ./helpers {
  Book, Brittle, Entries, FakePlayer, Player, TimedLog, bad, bad_numbered, dials, down, endpoint,
  good, good_numbered, good_report, handled, holding, improved, join, lost, monitor_for, released,
  resumed, script, slow, status, status_of, stream,
}

with breaker
with Player = FakePlayer {}, Book = Entries {}, Log = TimedLog { started: Clock.monotonic() }

// Registers `main` at 0 s and `backup` at 0.5 s, and calls `look` just after this time.
fn play(time: Duration, look: fn(Channel)) {
  news = Channel("news")
  _ = monitor_for(time + 2ms, () => {
    join(news, "main")
    _ = tasks.sleep(500ms)
    join(news, "backup")
    _ = tasks.sleep(time - 499ms)
    look(news)
  })
}

test "a stream with a ready backup is halted, and that backup is then held" {
  script("main", [(20, bad)])
  script("backup", [(5, good), (20, bad)])
  play(10s, news => {
    expect status_of("backup") == status(:held, 5, 5)
    expect news.ready().is_empty()
  })

  expect Log.lines == [(2s, handled(3, "backup")), (7.5s, holding("backup"))]
  expect dials("main") == 3
}

test "trouble that both share halts neither" {
  script("main", [(3, good), (5, bad), (20, good)])
  script("backup", [(3, good), (4, bad), (20, good)])
  play(10s, news => { expect news.ready() == ["main", "backup"] })
  expect Log.lines == [
    (5s, holding("main")),
    (5.5s, holding("backup")),
    (7.5s, improved("backup")),
    (8s, improved("main")),
  ]
}

test "a held stream is halted at its own next bad report, once the other has recovered" {
  script("main", [(3, good), (6, bad), (20, good)])
  script("backup", [(3, good), (4, bad), (20, good)])
  play(10s, _ => {})
  expect Log.lines[2..]
    == [(7.5s, improved("backup")), (8s, released("main")), (8s, handled(6, "backup"))]
}

test "a stream is held while its backup is unreachable" {
  script("main", [(20, bad)])
  script("backup", [(4, down), (20, good)])
  play(10s, _ => {})
  expect dials("main") == 6
  expect Log.lines == [
    (0.5s, lost("backup")),
    (2s, holding("main")),
    (4.5s, resumed("backup")),
    (5s, released("main")),
    (5s, handled(6, "backup")),
  ]
}

test "a stream is held while its backup is losing everything, however fast that answers" {
  script("main", [(20, :report(0.06, 301ms))])
  script("backup", [(4, :report(1.0, 20ms)), (20, good)])
  news = Channel("news")
  _ = monitor_for(10s, () => {
    join(news, "main")
    _ = tasks.sleep(500ms)
    join(news, "backup")
    _ = tasks.sleep(3.7s)
    expect status_of("backup") == status(:watching, 4, 0) and news.ready().is_empty()
  })

  expect Log.lines == [(2s, holding("main")), (5s, released("main")), (5s, handled(6, "backup"))]
}

test "a stream is held while its backup's poll has panicked, or brought too large a report" {
  does_panic = each(false, true)
  if does_panic { sim.allow_panics(1) }
  too_large: Reply = :body(good_report.pad_end(262_145))
  script("main", [(20, bad)])
  script("backup", [(1, good), (1, if does_panic { down } else { too_large }), (20, good)])
  with Endpoints = Brittle {} {
    play(10s, _ => {})
  }

  reason = if does_panic {
    `the poll was stopped: "the work panicked"`
  } else {
    "the body is too large: over 262144 bytes"
  }

  expect Log.lines == [
    (1.5s, "breaker: no reports for backup: {reason}"),
    (2s, holding("main")),
    (2.5s, resumed("backup")),
    (3s, released("main")),
    (3s, handled(4, "backup")),
  ]
}

test "a held stream stays held through its own outage" {
  script("main", [(3, bad), (7, down), (20, bad)])
  script("backup", [(4, down), (20, good)])
  play(11s, _ => {})
  expect Log.lines[1..] == [
    (2s, holding("main")),
    (3s, lost("main")),
    (4.5s, resumed("backup")),
    (10s, resumed("main")),
    (10s, released("main")),
    (10s, handled(4, "backup")),
  ]
}

test "a repeat leaves a stream held, even once its backup is ready" {
  Endpoints.script(endpoint("main"), [1, 2, 3, 3, 1, 2, 4].map(bad_numbered))
  script("backup", [(2, bad), (20, good)])
  play(7s, _ => {})
  expect Log.lines == [(2s, holding("main")), (6s, released("main")), (6s, handled(4, "backup"))]
}

test "a frozen backup will do until its repeats are stale" {
  turns_bad = each(28, 29)
  script("main", [(turns_bad, good), (20, bad)])
  script("backup", [(60, good_numbered(7))])
  play(35s, _ => {})
  frozen = (30.5s, "breaker: no reports for backup: only repeats for 30s")
  if turns_bad == 28 {
    expect Log.lines == [(30s, handled(3, "backup")), frozen]
  } else {
    expect Log.lines == [frozen, (31s, holding("main"))]
  }
}

test "a lone member is held, improves, is held again, and can be unregistered" {
  script("main", [(4, bad), (1, slow), (20, bad)])
  news = Channel("news")
  expect monitor_for(1m, () => {
    join(news, "main")
    _ = tasks.sleep(4.5s)
    expect status_of("main") == status(:watching, 0, 5) and news.ready() == ["main"]
    _ = tasks.sleep(3s)
    expect status_of("main") == status(:held, 3, 8)
    Book.get("main").unregister()
  })

  expect status_of("main") == status(:stopped, 3, 8)
  expect Log.lines == [(2s, holding("main")), (4s, improved("main")), (7s, holding("main"))]
}

test "of four that degrade at once in a channel that needs two, two are halted" {
  names = ["a", "b", "c", "d"]
  for name in names { script(name, [(1, good), (20, bad)]) }
  news = Channel("news", needs: 2)
  expect not monitor_for(5.5s, () => {
    for name in names { Book.put(name, breaker.register(stream(name, 1), news)) }
    _ = tasks.sleep(1.5s)
    expect Player.halted.size == 2
    _ = tasks.sleep(3.9s)
    expect names.count(name => status_of(name) == status(:held, 5, 5)) == 2
  })

  expect names.count(name => status_of(name) == status(:halted, 1, 1)) == 2
  expect Log.lines.map(((time, line)) => (time, line.split(':').last() else ""))
    == [(1s, " news has 1 ready and needs 2"), (1s, " news has 0 ready and needs 2")]
}

test "neither an unregistered member nor a channel's namesake will do, but a newcomer will" {
  script("main", [(20, bad)])
  for name in ["backup", "other"] { script(name, [(20, good)]) }
  script("spare", [(20, slow)])
  news = Channel("news")
  _ = monitor_for(6s, () => {
    join(Channel("news"), "other")
    join(news, "main")
    _ = tasks.sleep(500ms)
    join(news, "backup")
    _ = tasks.sleep(1.4s)
    Book.get("backup").unregister()
    _ = tasks.sleep(1.3s)
    join(news, "spare")
  })

  expect Log.lines == [(2s, holding("main")), (4s, released("main")), (4s, handled(5, "spare"))]
}

test "a handler can add a member, for which a held stream is then halted" {
  script("main", [(20, bad)])
  script("alone", [(3, good), (1, bad)])
  script("spare", [(20, good)])
  news = Channel("news")
  _ = monitor_for(6s, () => {
    join(news, "main")
    _ = tasks.sleep(500ms)
    _ = breaker.register(Stream { ..stream("alone", 1), halt: () => join(news, "spare") })
  })

  expect Log.lines.last() == (4s, handled(5, "spare"))
}

test "a channel may need more members than it could ever have" {
  script("main", [(20, bad)])
  most = Int.max_value()
  _ = monitor_for(5s, () => join(Channel("news", most), "main"))
  expect Log.lines == [(2s, "breaker: holding main: news has 0 ready and needs {most}")]
}
