# Notes

## Open questions
- Does rule 7 cover a stream in a `monitor` or a `runs.scope` that's nested inside the stopped monitor?
  Such a stream belongs to the inner scope, and Stet gives no way to find the outer one from there. So
  I took it to go by the inner one's stop, which in a handler comes up to 5 s later. README.md tells
  importers not to register in a bare `runs.scope`.

## What must always hold
1. My stream is halted only when its latest full window of counted reports were all bad in both loss
   and round-trip time. One bad moment never stops it.
2. My stream is halted as soon as that has happened, if it has no channel. In a channel, it's halted
   at the first counted report that leaves its latest full window all bad while enough others are
   ready, and never otherwise. Once it has been cleared, only reports counted since the latest clear
   make up its window.
3. Acceptable loss resets the loss count and nothing else. An acceptable round-trip time resets the
   round-trip count and nothing else.
4. An endpoint that's down, or that sends nonsense, changes neither count.
5. A halted stream's handler runs exactly once, even if my log panics, and its endpoint isn't dialed
   again.
6. Trouble with one stream's endpoint or handler doesn't hold up or halt another stream, except that
   a channel holds a stream while too few of its other members are ready.
7. Once the monitor has stopped, no stream is polled and no handler begins, whoever registered it.
8. A numbered report that's among my stream's last 64 counted is never counted again.
9. If my stream's relay keeps repeating itself, the log tells me, once.
10. A stream in my channel is never halted unless enough of the others are ready at that moment,
    however many degrade at once.
11. Asking about a registration or a channel never waits, dials or changes anything.
12. A halted stream stays halted, and a halted or stopped one keeps its last counts.
13. After a clear, my stream is neither halted nor held until a full window of reports counted since
    then have all been bad in both ways.
14. A clear never makes a member ready, and never changes another stream's state or counts.
15. Clearing never waits or dials.
16. A member whose last counted report had excessive loss is never ready, even after a clear.

## Other rules
- Counts don't expire. Bad reports on both sides of an outage are consecutive, however long it was.
- `sequence` is optional. Without it every answer is a new report, and takes its place among the last
  64 counted.
- To tell a repeat, readings are compared as numbers, so `20` is `2e1`. Other fields play no part.
- Redirects aren't followed, and count as unreachable. So does a body that's too large for the default
  provider, and the log then gives its status too, even if that isn't a 2xx.
- A body that isn't valid JSON is malformed, even for a bare NaN in a field that's ignored.
- A report that gives one of its three fields twice is malformed.
- Each registration has its own counts and handler. If two share an endpoint, halting one doesn't
  stop the other from dialing it. Registering a halted stream again starts it from zero.
- A cancel stops the polling only once the monitor's body has returned.
- A handler doesn't begin once its stream is unregistered. One that has begun isn't interrupted by
  that, and has 5 s to finish if the monitor is canceled or fails. A panic in the monitor's body ends
  it at once.
- A stream that a handler registers after the monitor has stopped is stopped from the start. One that
  a background run registers then may be watching for an instant, though it's never polled.
- A panic in a handler ends only that handler, which isn't run again. A panic in a poll counts as an
  unreachable endpoint, and the polling goes on. That includes a panic at a line that the importer's
  own `fetch` logs. README.md gives the panics that end the program.
- A gap in the reports gets one line, with its first reason. So there's no second line if an endpoint
  that was down comes back with only stale repeats, or if a frozen relay goes down.
- A repeat that's earlier than `stale_after` is a report for the log, so after a short outage it says
  that reports have resumed. It doesn't start that time again.
- The log names a stream by its `name` and not its endpoint, which may hold a stream key.
- A hold that ends because its stream is unregistered, or the monitor stops, gets no line in the log.
- A member stays ready while a poll is under way, however long that takes, and between polls.
- Two ready members with one name are both counted, and the channel gives that name twice.
- A channel isn't tied to a monitor. Members from several monitors stand in for one another.
- A clear forgets no report, so one with the last counted number is a repeat after it too, even with
  other readings.
- A clear doesn't start `stale_after` again, so clearing can't hide a frozen relay.
- If a clear on one core ends a hold just as it begins on another, their lines may be logged in either
  order.
- A member's last counted report decides whether it's ready even if that came before a clear. So a
  repeat doesn't make a cleared member ready if that report had excessive loss.
