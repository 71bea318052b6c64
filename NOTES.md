# Notes

## Open questions
- **Does a good round-trip time reset the round-trip count?** The spec's summary says that "one good
  report resets only the loss counter", which could mean that the round-trip count is never reset.
  But it also counts *consecutive* reports, and moves that count by each report's own reading. So
  here an acceptable round-trip time resets the round-trip count, and nothing else. That is also the
  reading that halts fewer streams.
- **What if a relay publishes less often than it's polled?** One bad report would then be fetched a
  window's worth of times, and halt the stream. The spec gives no report format, so this one has an
  optional `sequence` that lets a repeat be skipped. Without it, every answer counts as a new report.

## What must always hold
1. My stream is halted only after a full window of reports in a row were bad in both loss and
   round-trip time. One bad moment never stops it.
2. My stream is halted as soon as that has happened.
3. Acceptable loss resets the loss count and nothing else. The round-trip count follows the
   report's own round-trip time.
4. An endpoint that's down, or that sends nonsense, changes neither count.
5. A halted stream's handler runs exactly once, and its endpoint isn't dialed again.
6. Trouble with one stream's endpoint or handler doesn't hold up or halt another stream.
7. Once the monitor has stopped, nothing is dialed and no handler begins.

## Other rules
- Counts don't expire. Bad reports on both sides of an outage are consecutive, however long it was.
- Redirects aren't followed, and a body over the HTTP client's 16 MB isn't read. Both count as
  unreachable.
- A report that gives one of its three fields twice is malformed. So is one whose `sequence` isn't
  null or a whole number that fits in a signed 64-bit integer.
- A `sequence` that goes down is a new report, since the relay may have restarted.
- Each registration has its own counts and handler. If two share an endpoint, halting one doesn't
  stop the other from dialing it. Registering a halted stream again starts it from zero.
- A handler doesn't begin once its stream is unregistered. One that has begun isn't interrupted by
  that, and has 5 s to finish if the monitor is canceled or fails.
- A stream that a handler registers after the monitor has stopped is never polled.
- A panic in a handler ends only that handler, which isn't run again. A panic in a poll counts as an
  unreachable endpoint, and the polling goes on.
- The log names a stream by its `name` and not its endpoint, which may hold a stream key.
