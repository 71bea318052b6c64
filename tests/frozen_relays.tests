// What the log says of a relay that keeps repeating itself, and when it says so.

import breaker { Channel, Endpoints, Reply, Stream }
import tasks
import ./helpers {
  FakePlayer, Player, TimedLog, bad_numbered, dials, endpoint, good, good_numbered, lost,
  monitor_for, resumed, script, stream, wait_until,
}

with breaker
with Player = FakePlayer {}, Log = TimedLog { started: Clock.monotonic() }

const frozen = "breaker: no reports for news: only repeats for 30s"

fn frozen_for(time: Duration) -> Text { "breaker: no reports for news: only repeats for {time}" }

// Polls a stream with a window of 3 once a second, until it's halted or the replies are used up.
fn play(replies: [Reply]) {
  Endpoints.script(endpoint("news"), replies)
  _ = monitor_for(replies.size * 1s - 500ms, () => { _ = breaker.register(stream("news", 3)) })
}

// A new good report every 10 s, for ten minutes.
fn slow_relay() -> List<Reply> { List.filled_by(600, second => good_numbered(second / 10)) }

test "a frozen relay is logged once, after 30 s, and its count is kept" {
  play(List.filled(600, bad_numbered(7)) + [8, 9, 10].map(bad_numbered))
  expect Log.lines == [(30s, frozen), (600s, resumed("news"))]
  expect Player.halted == ["news"]
  expect dials("news") == 602
}

test "caches that take turns with old reports are frozen too" {
  play(List.filled_by(100, second => good_numbered(second % 2)))
  expect Log.lines == [(31s, frozen)]
}

test "a frozen relay with no sequence is never logged, and its member stays ready" {
  script("main", [(100, good)])
  news = Channel("news")
  _ = monitor_for(91s, () => {
    _ = breaker.register(stream("main", 3), news)
    wait_until(90.2s)
    expect news.ready() == ["main"]
  })

  expect Log.lines.is_empty()
}

test "a relay that publishes every 10 s isn't logged" {
  play(slow_relay())
  expect Log.lines.is_empty()
}

test "with a setting of 5 s, that relay is logged 5 s after each report" {
  Endpoints.script(endpoint("news"), slow_relay())
  _ = monitor_for(599.5s, () => {
    _ = breaker.register(Stream { ..stream("news", 3), stale_after: 5s })
  })

  expect Log.lines.size == 119
  for index, line in Log.lines {
    expect line == ((index + 1) * 5s, if index % 2 == 0 { frozen_for(5s) } else { resumed("news") })
  }
}

test "the setting changes no count, and no poll" {
  stale_after = each(1us, 2s, forever)
  Endpoints.script(endpoint("news"), [7, 7, 7, 7, 8, 8, 7, 8, 9, 10].map(bad_numbered))
  started = Clock.monotonic()
  expect monitor_for(1m, () => {
    _ = breaker.register(Stream { ..stream("news", 3), stale_after })
  })

  expect Clock.monotonic() - started == 8s
  expect Player.halted == ["news"]
}

test "after a long outage, only a new report says that reports have resumed" {
  play(
    [good_numbered(7)].list() + List.filled(60, Reply.unreachable) + [7, 7, 7, 8].map(good_numbered)
  )
  expect Log.lines == [(1s, lost("news")), (64s, resumed("news"))]
}

test "after a short outage a repeat will do, but it doesn't start the 30 s again" {
  play([good_numbered(7), :unreachable].list() + List.filled(60, good_numbered(7)))
  expect Log.lines == [(1s, lost("news")), (2s, resumed("news")), (30s, frozen)]
}

// Times are drawn in steps of 5 s, so that a repeat often arrives just at the limit.
type Steps = Int where 0 <= it <= 3
type Number = Int where 0 <= it <= 1
type Content = numbered(Number) | unnumbered | unreachable
data Answer { delay: Steps, content: Content }
type Answers = List<Answer> where 1 <= it.size <= 24

// Gives each of its answers after that answer's delay, and then no more.
data Delaying { answers: Answers }

Delaying is Endpoints {
  fn fetch(self, url: Url) -> Endpoints.fetch {
    delay = @answers.get(Endpoints.dial_count(url))?.delay
    if tasks.sleep(delay.map(steps => steps * 5s) else forever) is not :woke { return :canceled }
    Endpoints.fetch(url)
  }
}

fn Answer.reply(self) -> Reply {
  match @content {
    :numbered(number) => good_numbered(number)
    :unnumbered => good
    :unreachable => :unreachable
  }
}

// Works out the line that each poll calls for, and keeps those that turn the log's state around.
fn modeled_log(
  answers: [Answer],
  interval: Duration,
  stale_after: Duration,
) -> List<(Duration, Text)> {
  var counted = List<(Content, Duration)>(), lines = List<(Duration, Text)>()
  for index, answer in answers {
    arrival = index * interval + answers[..index + 1].sum(each => each.delay) * 5s
    is_repeat =
      answer.content is :numbered(_) and counted.any(((seen, _)) => seen == answer.content)
    if answer.content is not :unreachable and not is_repeat {
      counted.push((answer.content, arrival))
    }

    is_stale = counted.all(((_, time)) => arrival - time >= stale_after)
    line = if answer.content is :unreachable {
      lost("news")
    } else if is_stale {
      frozen_for(stale_after)
    } else {
      resumed("news")
    }

    if (line == resumed("news")) == (lines.size % 2 == 1) { lines.push((arrival, line)) }
  }

  lines
}

test "the log says once, and on time, when a stream loses its reports or gets them back" (
  answers: Answers,
  interval_steps: Steps,
  stale_steps: Steps,
) {
  (interval, stale_after) = ((interval_steps + 1) * 5s, (stale_steps + 1) * 10s)
  Endpoints.script(endpoint("news"), answers.map(answer => answer.reply()))
  with Endpoints = Delaying { answers } {
    _ = monitor_for(1h, () => {
      _ = breaker.register(Stream { ..stream("news", 1), interval, stale_after, timeout: forever })
    })
  }

  expect Log.lines == modeled_log(answers, interval, stale_after)
}
