# breaker

This is a circuit breaker for media streams, as a Stet package. It's for an operator who runs live
streams through relays, and wants a badly degraded stream stopped so that its viewers fall back to
another source. One bad moment doesn't stop a stream.

Each relay publishes *reports*, which are small JSON documents that give a stream's loss and its
round-trip time. You register a stream with its report endpoint, a threshold for each reading, a
*window* and a handler. The package polls the endpoint, and counts the reports in a row that had
excessive loss and, separately, those that had an excessive round-trip time. Once both counts reach the
window, the stream is *halted*: your handler is called once, and the polling ends. A stream in a
[channel](#channels) isn't halted while its viewers have nowhere to go.

## A first program
You need `stet` and `python3`. Set `BREAKER` to the full path of this package's folder, and run these
commands in an empty folder. They make a program and add the package to it.

```sh
stet new . tool empty
stet add "$BREAKER" live/breaker
```

The second command ends with `NOT READY`, because the package dials hosts and so has to be trusted. The
next two edit package.stet. They write `trusted` at the end of the package's line, and let your program
connect to its relay.

```sh
sed -i.old 's|^package live/breaker .*|& trusted|' package.stet
sed -i.old 's|may run nothing|may connect to 127.0.0.1:8750|' package.stet && rm package.stet.old
```

Replace src/main.stet with this program, which watches one stream.

```stet
import live/breaker

fn main() {
  breaker.monitor(() => {
    _ = breaker.register(breaker.Stream {
      name: "news",
      endpoint: "http://127.0.0.1:8750/news.json",
      thresholds: breaker.Thresholds { loss: 0.05, round_trip: 300ms },
      window: 3,
      halt: () => Console.print("switching news to its backup"),
    })
  })
}
```

Then let Python's file server stand in for a relay whose report is always bad, and run the program.

```sh
mkdir -p tmp/relay
echo '{"loss_fraction": 0.2, "round_trip_ms": 800}' > tmp/relay/news.json
python3 -m http.server 8750 --bind 127.0.0.1 --directory tmp/relay > /dev/null 2>&1 &
sleep 1
stet run
kill $!
```

The program polls once a second. At the third bad report it prints the halt's line, and ends.

    switching news to its backup

## Reports
An endpoint answers a GET with a 2xx and JSON like this. Other fields are ignored. But a body that
isn't valid JSON is malformed, even for a bare `NaN` in one of those, as Python's `json.dumps` may write.

```json
{"loss_fraction": 0.12, "round_trip_ms": 340.5, "sequence": 8812}
```

- `loss_fraction` is 0 to 1, and `round_trip_ms` is 0 or more. A reading is excessive if it's above
  its threshold. Each adds one to its own count if it's excessive, and resets just that count if not.
- `sequence` is the report's number. It's optional, and without it every answer is a new report, which
  has its [limits](#limits).
- A `sequence` goes by its exact value, however it's written, so `1e3` is `1000`. A null one counts as
  none. One that isn't whole, doesn't fit in a signed 64-bit integer or is in quotes is malformed.
- A numbered report is a *repeat*, and changes neither count, if it has the number of the last report
  that was counted, or the number and both readings of any of the last 64 counted for this
  registration. Any other is new, even with a lower number, so a restarted relay is still heard.
- A body may have 262,144 bytes at most. A longer one is never parsed, whichever provider brought it,
  and the log's reason says that it's too large. The default provider stops reading at that limit.
- A body with no length may end with the connection, even over HTTPS without TLS's closing message.
  A report that's cut short is malformed, and a body that's shorter than its stated length is no answer.
- A body that's too large, a malformed report, any other status, or no answer changes neither count.
  The log says when a stream's polls begin to go that way, and when they bring reports again.
- For the log, a repeat is such a poll too, if it arrives `stale_after` or longer after the last
  counted report did: `breaker: no reports for news: only repeats for 30s`. The polling goes on, and
  the setting never changes a count.

For credentials, another protocol or another format, provide the port `breaker.Endpoints` yourself,
in a `with` around `monitor`, and have its `fetch` return that JSON. It should stop reading a body
that's too large, since the package can only refuse one once it's in memory.

## Watching streams
| Call | What it does |
|-|-|
| `monitor(body)` | It runs `body`, and returns once that has returned and every stream is halted or unregistered. |
| `register(stream)` | It starts polling at once, in the background, and returns a registration. Call it inside `monitor`, from the body, a handler or your own background work. |
| `register(stream, channel)` | It does the same, and makes the stream a member of that [channel](#channels). |
| `registration.unregister()` | It stops polling a stream without halting it. |
| `registration.clear()` | It [clears](#clearing) a stream's counts once you've repaired it. |
| `registration.status()` | It gives the stream's `state`, which is `:watching`, `:held`, `:halted` or `:stopped`, and its `counts`, of `loss` and `round_trip`. |
| `Channel(name, needs)` | It makes a channel, inside `monitor` or outside it. `needs` is at least 1, and 1 unless given. |
| `channel.ready()` | It gives the names of the channel's ready members, in the order of their registration. |

You can ask `status()` and `ready()` at any time, even in a handler or after `monitor` has returned. They
never wait, dial or change anything. A stream is halted from before its handler begins, and for good.
It's stopped if it was unregistered first, or the monitor stopped. Either way it keeps its last counts.

A `Stream` also has an `interval` between polls (1 s), a `timeout` for each (5 s), and `stale_after`,
which is how long it may go without a new report before repeats are logged (30 s). Each is more than
zero. Its handler may wait and do I/O. It's called once and never retried, so it has to deal with its
own failures.

A panic in a handler ends only that handler. A panic in your own `Log` provider costs only that line,
which isn't tried again. At a clear's line it also reaches the clear's caller, and the clear stands.

States and channels are kept in memory, behind the port `breaker.Registry`, which has a default. If a
function of yours has a `uses` list and registers, unregisters, clears or asks, list that port there.
Code that gets no defaults, such as an export, writes `with breaker.Registry = breaker.InMemory.new()`.

## Stopping the monitor
A failure or a panic in the monitor's body stops all polling. So does a cancel or a deadline, once the
body has returned. A handler that has begun gets 5 s to finish, but a panic in the body ends it at once.

A stream that's registered once the monitor has stopped is never polled, whether a handler or your own
background work (`runs.start`) registered it. It ends up stopped, with counts of 0 and 0. A stop cancels
such work, and `monitor` waits for it to end.

You can nest one `monitor` in another. A stream goes by the stop of the innermost one that it was
registered in, and that stops when its caller is canceled. In a handler, that's once its 5 s are up.

## Channels
A channel is a group of streams that stand in for one another. Here either source is halted only
while the other is ready, so trouble that they share halts neither.

```stet
import live/breaker

fn source(name: Str, channel: breaker.Channel) -> breaker.Stream {
  breaker.Stream {
    name,
    endpoint: "http://127.0.0.1:8750/{name}.json",
    thresholds: breaker.Thresholds { loss: 0.05, round_trip: 300ms },
    window: 3,
    halt: () => Console.print("moving the viewers of {name} to {channel.ready()[0]}"),
  }
}

fn main() {
  news = breaker.Channel("news")
  breaker.monitor(() => {
    for name in ["main", "backup"] { _ = breaker.register(source(name, news), news) }
  })
}
```

- A member is *ready* while it's being polled, its last counted report didn't have excessive loss by
  its own threshold, and its last finished poll brought a report. An outage, nonsense or a stale repeat
  makes it unready. Excessive round-trip time alone doesn't.
- When a member's counted report leaves both its counts at or above its window, it's halted if at
  least `needs` others are ready. Otherwise it's *held*: its handler isn't called, and its polling and
  counting go on. A held stream keeps the monitor running until you unregister it.
- Only a member's own counted reports decide that, one at a time. One that resets either count ends
  a hold, and so does a clear. Another member's becoming ready doesn't.
- A handler should ask `ready()` before it waits, since the others may degrade meanwhile.

The log gets one line when a hold begins, and one when a report or a clear ends it.

    breaker: holding main: news has 0 ready and needs 1
    breaker: no longer holding main: it has improved
    breaker: no longer holding main: it's halted
    breaker: no longer holding main: its counts were cleared

## Clearing
Once you've lowered a stream's bitrate or rerouted it, call `registration.clear()`, so that its
earlier bad reports no longer count against it. You can do that at any time, even in a handler or
after `monitor` has returned. It never waits or dials.

- A watching or held stream is at once watching, with counts of 0 and 0, and the call gives true. A
  halted or stopped one is left as it is, and the call gives false.
- Only reports counted since the latest clear make up its window. So it's neither halted nor held
  until a full window of those have all been bad in both ways. The first may come from a poll that
  was already under way.
- A [repeat](#reports) is still a repeat, even of a report from before the clear, and isn't counted.
- Its polls keep their times. A member keeps its place in its channel, and is ready just if it was
  before, until its next poll finishes.
- A clear that ends a hold is logged at once, so a `uses` list needs `Log` too. No other clear is
  logged, and a gap in the reports that's already logged isn't logged again.

## Testing your program
In a .tests file, `with breaker` replaces the network with endpoints that you script. Each dial uses
one reply, which is `:report(loss, round_trip)`, `:body(text)`, `:unreachable` or `:silent`. After its
script, an endpoint is unreachable. As src/main.tests, this tests the first program.

```stet
import live/breaker { Endpoints, Reply }
import tasks

test "three bad reports halt the news, even with a gap" with breaker {
  news: Url = "http://127.0.0.1:8750/news.json"
  bad: Reply = :report(0.2, 800ms)
  Endpoints.script(news, [bad, bad, :unreachable, bad])
  tasks.limit_waits(1m, main)
  expect Endpoints.dial_count(news) == 4
  expect Console.print.calls.size == 1
}
```

## The demo
src/demo/main.stet watches streams on a relay, and asks the relay to stop those that degrade. Run
these commands in this package's folder. The demo halts `degraded` and `flaky` within five seconds, and
watches the others until you press Ctrl-C.

    stet build src/demo/main.stet -o tmp/demo
    python3 src/demo/relay.py 8750 &
    RELAY_URL=http://127.0.0.1:8750 tmp/demo healthy hiccup degraded flaky

## Limits
These limits are on what the package can tell from reports.
- **If your relay leaves out `sequence`, don't poll more often than it publishes,** or one bad report
  will be counted several times.
- A frozen relay with no `sequence` is never logged, since each of its answers is a new report.
- A restarted relay's exact copies of recent reports are repeats, so they reset no count. One bad report
  may then halt its stream.
- An old report that was never fetched, or is further back than the last 64 counted, counts as new.

These are on what it means for a backup to be ready.
- A backup that hangs is ready until its poll times out.
- A backup that's very slow is ready if its loss is acceptable, so viewers may be moved to it.
- A stream that's registered twice in a channel is its own backup.
- If monitors on several cores share a channel, a handler may find `ready()` empty even before it waits.

These are ways in which one stream can hold up others, or your program can run short.
- A handler that computes without waiting holds up every stream.
- Calling `ready()` in every handler stalls the polls when a huge channel degrades at once, by about 3 s
  for 10,000 members.
- Hung endpoints can use up the file descriptors, as 1,500 did at a limit of 1,024.
- A panic that would end any program ends yours too, in a log or a handler alike. Such a panic is one in
  a `shared` or `locked` type's `edit self` method, or in an `atomic` block.
- A registration can be asked for ever, so one that ends halted, or with a count above zero, keeps about
  60 bytes until your program exits. A channel keeps nothing of a member that has left.

These are on where your code can call the package, and on its use of `runs`.
- A program that calls `register` from an HTTP route or from its own `fetch` doesn't build. To register
  from a route, put the request on a queue that the monitor's body reads (`stet doc queue`).
- A registration that's asked under another `Registry` gives stopped, with counts of 0 and 0.
- **Don't call `runs.stop_all` or `runs.after_each_turn` inside `monitor`,** whether in its body, a handler
  or a provider. The monitor stops its streams with those. The first would silently end the polling of
  every stream, and the second could let a stream be polled after the monitor has stopped.
- **Don't register inside a `runs.scope` of your own.** The stream would belong to that scope, where a stop
  may not reach it.
- Background work that you start after a stop may not be canceled, and `monitor` waits for it.

## What's proved, and what's tested
The package has two halves. Each stream's *polling* fetches and counts its reports. The *registry*
keeps every stream's state, and decides on holds, halts and clears. Each half is proved by itself, for
any settings and any answers from the endpoint. **The calls that join them are only tested.**

These rules of counting and halting are proved.
- Each count moves by its own reading alone.
- Every report that a poll brings is counted once, unless it's a repeat. A numbered report that's
  among the last 64 counted is never counted again. One with no number is counted at every poll.
- An endpoint that's down, sends nonsense or sends over 262,144 bytes changes neither count, and that
  alone never halts a stream. A body over that size is never parsed, whichever provider brought it.
- A stream is halted at most once, and only when its latest full window of counted reports were all
  bad in both ways.
- With no channel, the registry halts it as soon as that happens, counting only reports since any clear.
- Once the polling hears of the halt, it asks once for the handler to be started. The background task
  that's started for it calls the handler exactly once.

These rules of channels and clearing are proved of the registry.
- A member is halted just when its own counted report leaves a full bad window since any clear, while
  enough others are ready. With too few it's held, until it's halted or cleared, or a count is reset.
- A clear leaves a watching or held stream watching, with counts of 0 and 0, and gives true. Its counts
  then go by later reports alone, and it takes a full bad window of those to halt or hold it.
- A member whose last counted report had excessive loss is never ready, even after a clear.
- A clear changes no member's readiness or place. It gives false for a halted or stopped stream.
- A halted or stopped stream keeps its state and counts.
- Polling, clearing or stopping one stream never changes another's state, counts or readiness.
- A channel gives as many names as it has ready members, and each is a ready member's. Their order,
  and that none is given in place of another, is only tested.

These are proved of the polling.
- It tells the registry of every poll, with the true counts and settings.
- It calls `fetch` at most once a poll, only for its own endpoint, and never after the stream is halted.
- It goes on until the stream is halted or stopped, or a poll or the pause after one is canceled. Those
  are given the stream's own `timeout` and `interval`.
- The default provider asks the HTTP client for one GET, with no redirects, no time limit of its own
  and a body of up to 262,144 bytes, which may end with a close. It passes on the body of any 2xx, and
  of nothing else.

These are proved of the log.
- It gets one line when a stream's reports stop, one when they resume, and none about that in between.
  Stale repeats count as a stop, so a relay that keeps repeating a numbered report is logged once.
- It gets one line when a hold begins, and one when a report or a clear ends it. A poll's line about a
  hold comes after any line that reports have resumed.
- Each of those lines is tried once at most. That a panic at one costs nothing else is only tested.

The rules above rely on some things that are only tested.
- The tests check that polls, clears, stops and questions reach the registry one at a time, and that its
  answers come back unchanged. So it's only tested that a halt in the registry reaches your handler.
- They check that `register` starts polling the stream that you gave it, in its channel, and that the
  handler's task is started. That includes the one-line functions `halt` and `call_handler`.
- They check which bodies are reports, and the readings and `sequence` that are found in them.
- They check that polls keep their times, that a clear doesn't wait, and when a report is taken to arrive.
- They check that a poll is only cut off by a panic or a real cancel, and then brings no report.
- They check what the log's lines say, and what the HTTP client does with a request.

A proof that something *does* happen leaves out code that panics or never ends. No proof covers what a
handler or a provider of your own dials or logs, or the lines that the HTTP client logs.

Unregistering, stopping the monitor, a handler's 5 s to finish, keeping stream keys out of the log, and
keeping one stream's trouble from delaying another's polls are only tested too. The tests
include plain models of streams and channels on generated scripts, simulated lost calls, panics and
races, generated panics in the log, generated spellings of a `sequence`, the real HTTP client on a
simulated network with and without TLS, 400 streams over real connections, 40 endpoints that send 16 MB
each, generated handlers and background work during a stop, a stop with 5,000 of either at work, and a
channel whose 5,000 members degrade at once and are then cleared.

Two things are checked at run time. A report whose readings are out of range is malformed. A
stream's or a channel's setting that's out of range panics, wherever the compiler can't prove that
it's in range.

To check all of this, run `stet prove --thorough` and then `stet test --thorough --scripts` in this
package's folder. AGENTS.md says where the code and the tests of each rule are.
