// A panic in the importer's own log costs only that line.

import breaker { Channel, Endpoints, Stream }
import sim
import tasks
import ./helpers {
  Book, Entries, FakePlayer, Player, TimedLog, bad, describe_halt, dials, down, endpoint, good,
  handled, join, lost, monitor_for, now, resumed, script, status, status_of, stream,
}

with breaker
with Player = FakePlayer {}, Book = Entries {}, Log = TimedLog { started: Clock.monotonic() }

// Passes each line on to the log around it, and then panics if it has any of these words.
data Touchy { words: List<Text> }

Touchy is Log {
  fn line(self, line: LogLine) {
    Log.line(line)
    if @words.any(word => "{line}".contains(word)) { panic("the log's bug") }
  }

  forward record, is_enabled
}

test "a stream is halted and its handler runs, whichever line about its gap panics" {
  words: List<Text> = each(["no reports"], ["have resumed"], ["no reports", "have resumed"])
  sim.allow_panics(words.size)
  Endpoints.script(endpoint("a"), [bad, bad, down, bad])
  with Log = Touchy { words: copy words } {
    expect monitor_for(1m, () => Book.put("a", breaker.register(stream("a", 3))))
  }

  expect now() == 3s and dials("a") == 4 and status_of("a") == status(:halted, 3, 3)
  expect Player.halted == ["a"] and sim.panic_count() == words.size
  expect Log.lines == [(2s, lost("a")), (3s, resumed("a"))]
}

test "a member is held and then halted, even if every line panics" {
  sim.allow_panics(4)
  Endpoints.script(endpoint("main"), List.filled(9, bad))
  Endpoints.script(endpoint("backup"), [down, down, down, good, good, good])
  news = Channel("news")
  with Log = Touchy { words: ["breaker"] } {
    _ = monitor_for(6s, () => {
      join(news, "main")
      _ = tasks.sleep(500ms)
      join(news, "backup")
      _ = tasks.sleep(1.6s)
      expect status_of("main") == status(:held, 3, 3)
    })
  }

  expect status_of("main") == status(:halted, 5, 5)
  expect Log.lines.filter(((_, line)) => line.starts_with("handler"))
    == [(4s, handled(5, "backup"))]
  expect dials("backup") == 6 and sim.panic_count() == 4
}

test "a panic at a clear's line reaches the clear's caller, and the clear stands" {
  sim.allow_panics(1)
  Endpoints.script(endpoint("main"), List.filled(9, bad))
  with Log = Touchy { words: ["cleared"] } {
    _ = monitor_for(4s, () => {
      join(Channel("news"), "main")
      _ = tasks.sleep(2.5s)
      expect tasks.isolated(() => Book.get("main").clear()) fails tasks.StopReport { .. }
      expect status_of("main") == status(:watching, 0, 0)
    })
  }

  expect status_of("main") == status(:stopped, 1, 1) and Log.lines.size == 2
}

// Wraps the scripted endpoints, and logs a line of its own in the second poll.
data Chatty {}

Chatty is Endpoints {
  fn fetch(self, url: Url) -> Endpoints.fetch {
    answer = Endpoints.fetch(url)
    if Endpoints.dial_count(url) == 2 { Log.line("provider: fetched") }
    answer
  }
}

test "a panic at a line that the importer's own fetch logs costs that poll" {
  sim.allow_panics(1)
  script("a", [(9, bad)])
  with Log = Touchy { words: ["provider"] } {
    with Endpoints = Chatty {} {
      expect monitor_for(1m, () => Book.put("a", breaker.register(stream("a", 3))))
    }
  }

  expect now() == 3s and dials("a") == 4 and status_of("a") == status(:halted, 3, 3)
  expect Player.halted == ["a"]
  expect Log.lines == [
    (1s, "provider: fetched"),
    (1s, `breaker: no reports for a: the poll was stopped: "the work panicked"`),
    (2s, resumed("a")),
  ]
}

type Answer = good | bad | down
type Answers = List<Answer> where it.size <= 8
type Kind = lost | resumed | held | improved | released

table Kind.word(self) -> Str {
  :lost     => "no reports"
  :resumed  => "have resumed"
  :held     => "breaker: holding"
  :improved => "has improved"
  :released => "it's halted"
}

// Runs two members and a stream with no channel. Returns all that the importer can see of them.
fn play(scripts: [Answers; 3], words: [Text]) -> List<Text> {
  (names, news) = (["main", "backup", "alone"], Channel("news"))
  with Log = TimedLog { started: Clock.monotonic() } {
    with Log = Touchy { words: copy words } {
      _ = monitor_for(7.9s, () => {
        for index, name in names {
          replies = scripts[index].map(answer => [good, bad, down][Int(answer)])
          url = endpoint("{words.size}/{name}")
          Endpoints.script(url, replies)
          member = Stream {
            ..stream(name, 1),
            endpoint: url,
            halt: () => describe_halt(name, news),
          }

          Book.put(name, breaker.register(member, if name == "alone" { none } else { news }))
          _ = tasks.sleep(100ms)
        }
      })
    }

    Log.lines.map(((time, line)) => "{time} {line}")
      + names.map(name => "{dials("{words.size}/{name}")} dials, {status_of(name)}")
  }
}

test "whichever lines panic, the dials, counts, handlers and lines are as if none had" (
  scripts: [Answers; 3],
  first: Kind,
  others: Set<Kind>,
) {
  sim.allow_panics(100)
  words = [Text(first.word())] + others.map(kind => Text(kind.word()))
  expect play(scripts, words) == play(scripts, [])
}

test "as members degrade at once and their lines panic, each handler still finds its backup" {
  sim.allow_panics(100)
  news = Channel("news")
  with Log = Touchy { words: ["breaker"] } {
    _ = simulate(only: [], () => monitor_for(2.5s, () => {
      for name in ["a", "b", "c"] {
        Endpoints.script(
          endpoint(name),
          if name == "a" { [good, down, bad] } else { [good, good, bad] },
        )
        member = Stream { ..stream(name, 1), halt: () => Player.halt("{news.ready().size} ready") }
        _ = breaker.register(member, news)
      }
    }))
  }

  expect Player.halted.size >= 1 and not Player.halted.has("0 ready")
}
