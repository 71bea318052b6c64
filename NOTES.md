# Notes

There are no open questions about the spec.

## What must always hold
1. My stream is halted at the first counted report that leaves its latest full window all bad in both
   loss and round-trip time, and never otherwise, so one bad moment never stops it. In a channel, enough
   of the others must also be ready at that moment, however many degrade at once, or it's held instead.
   After a clear, only reports counted since the latest one make up its window, for a halt or a hold.
2. A member whose last counted report had excessive loss is never ready, even if that report came before
   a clear. No clear makes a member ready, or changes another stream's state or counts.
3. Acceptable loss resets the loss count and nothing else. An acceptable round-trip time resets the
   round-trip count and nothing else.
4. An endpoint that's down, or that sends nonsense, changes neither count.
5. A halted stream's handler runs exactly once, even if my log panics, and its endpoint isn't dialed
   again.
6. An endpoint or a handler that waits, fails or panics doesn't hold up or halt another stream, except
   that a channel holds a stream while too few of its other members are ready. That has limits:
   - A handler that computes without waiting holds up every stream. So does calling `ready()` in every
     handler when a huge channel degrades at once, by about 3 s for 10,000 members.
   - Hung endpoints can use up the file descriptors, as 1,500 did at a limit of 1,024.
   - A panic that would end any program, such as one in a `shared` type's edit, ends mine too.
7. Once the monitor has stopped, none of its streams is polled and no handler of theirs begins, whoever
   registered them. A stream goes by the stop of the innermost monitor or `runs.scope` that it was
   registered in. In a handler, that stop comes up to 5 s after the outer one. A bare scope's stop may
   miss a stream that's registered after it.
8. A numbered report that's among my stream's last 64 counted is never counted again. So a restarted
   relay's exact copies reset no count, and one bad report may then complete a window.
9. If my stream's relay keeps repeating a numbered report, the log tells me, once. A frozen relay with no
   `sequence` is never logged.
10. Asking about a registration or a channel, or clearing a stream, never waits or dials. Asking changes
    nothing.
11. A halted stream stays halted, and a halted or stopped one keeps its last counts.

## Other rules
- Counts don't expire. Bad reports on both sides of an outage are consecutive, however long it was.
- A report with no `sequence` takes its place among the last 64 counted.
- To tell a repeat, readings are compared as numbers, so `20` is `2e1`. Other fields play no part.
- The log calls a redirect unreachable. So it does a body that's too large for the default provider, and
  it then gives the status too, even if that isn't a 2xx.
- A report that gives one of its three fields twice is malformed.
- Each registration has its own counts and handler. If two share an endpoint, halting one doesn't
  stop the other from dialing it. Registering a halted stream again starts it from zero.
- A handler doesn't begin once its stream is unregistered. One that has begun isn't interrupted by that.
- A stream that a handler registers after the monitor has stopped is stopped from the start. One that
  a background run registers then may be watching for an instant, though it's never polled.
- A panic in a poll counts as an unreachable endpoint, and the polling goes on. That includes a panic at
  a line that the importer's own `fetch` logs.
- A gap in the reports gets one line, with its first reason. So there's no second line if an endpoint
  that was down comes back with only stale repeats, or if a frozen relay goes down.
- A repeat that's earlier than `stale_after` is a report for the log, so after a short outage it says
  that reports have resumed. Neither that nor a clear starts that time again.
- The log names a stream by its `name` and not its endpoint, which may hold a stream key.
- A hold that ends because its stream is unregistered, or the monitor stops, gets no line in the log.
- Two ready members with one name are both counted, and the channel gives that name twice.
- A channel isn't tied to a monitor. Members from several monitors stand in for one another.
- If a clear on one core ends a hold just as it begins on another, their lines may be logged in either
  order.
