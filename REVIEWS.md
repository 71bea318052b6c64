# Reviews

## 2027-01-07, at 8b094c7
I found two bugs. Neither is in the counting, holding or clearing.

### Bugs
1. **A whole `sequence` that's written with an exponent is refused, so its stream is never halted.**
   - Input: the demo, with its window of 3, on a relay that answers
     `{"loss_fraction":0.2,"round_trip_ms":800,"sequence":1.0000001E7}`, then `1.0000002E7`, and so
     on. That's how Java prints a double from ten million up. `1e3`, `2e3`, `3e3` does the same.
   - Right answer: it's halted after the third dial. By NOTES.md a `sequence` is malformed if it isn't
     a whole number that fits in 64 bits, and these are. Written `10000001.0`, `10000002.0`, …, the
     same numbers do halt it, and the readings may have exponents.
   - What it did: seven dials and no halt. The log's one line for the stream ended
     `malformed report: "sequence": must be a whole number`, which it is. For `1e3` it said
     `can't have an exponent`.
2. **A program that calls `register` from a provider or an HTTP route doesn't build.**
   - Input: an importer, with the package added and trusted, whose `Endpoints.fetch` registers a spare
     stream when a dial fails. Or one that calls `http.serve` in the monitor's body, with a
     `router.write` route that registers a stream.
   - Right answer: both build. README.md says to call `register` "at any time inside `monitor`", and
     counts a provider as inside it.
   - What it did: the first gets seven `other-route` errors, all in the package's own files. The
     second gets ``no-provider: `main` reaches `Drafts.take_all` ``, as does a route with a bare
     `runs.start` and no breaker. A provider can clear, ask and unregister, and a route can clear and ask.

### For the owner to decide
These fall in gaps that README.md or NOTES.md names, or that a machine sets. Each could hurt.

- **After a relay restarts, one bad report can halt a stream.** Window 3: good 1 to 5, bad 6 and 7,
  a restart, good 1 to 5 with the same readings as before, and a bad 6 with new ones. The five good
  reports were taken for repeats, so it was halted, with nothing in the log.
- **A clear doesn't help with that,** which bears on the open question in NOTES.md. A member sent good
  1 to 5 and bad 6, was cleared, and then sent good 1 to 7. It stayed unready until report 7.
- **Viewers can be sent to a backup whose relay has hung.** `backup` stopped answering at 1 s, and
  `main` was halted at 3 s with `backup` as the ready member. That lasts until `timeout`.
- **A stream that's registered twice in a channel is its own backup.** With both copies of `main` going
  bad at a window of 1, one was halted, and its handler found just `main` ready.
- **A frozen relay with no `sequence` is never logged,** though rule 9 in NOTES.md makes no exception.
  A good report for 90 s logged nothing, and one bad report that was served three times halted its stream.
- **A panic in the importer's own `Log` provider ends that stream's watch for good.** If the line comes
  with the halting report, as "reports have resumed" may, the stream is `:halted` but its handler never runs.
- **Hung endpoints can use up the file descriptors.** With a hard limit of 1,024, 1,500 of them left a
  healthy stream one poll in 9 s, and the log said why. With a limit of 20,000 it was on time.
- **`ready()` in each handler, as in README.md, stalls the monitor when a huge channel degrades at
  once:** 0.7 s for 5,000 members, 2.3 s for 10,000 and 6.6 s for 20,000. Without it, under 0.1 s.

### What else I tried, and found right
- Some 40 odd answers over real HTTP: a BOM, 100,000 levels of nesting, a report's fields inside
  another field or a string, readings at and just over the thresholds, HTTP/1.0, 1xx, two responses to
  one request, and dropped connections.
- A healthy stream beside 40 endpoints that send endless headers, 1xx or tiny chunks, or the slowest
  JSON that fits, and beside 3,000 hung or 5,000 healthy ones. No poll was over 0.15 s late.
- Nested monitors, monitors on four cores with two of them canceled, timeouts and races in a handler,
  registering from a task that then panics, `forever` settings and the largest window.
- 400,000 registrations, as chains of fallbacks (24 MB) and as members that are cleared and leave (14 MB).
- README.md's examples, in a new project that imports the package.

### What's called proved
README.md said that a stream with no channel is proved to be halted as soon as its window is bad. With
`InMemory.record` changed to answer `:too_soon` in place of `:halted`, so that no handler ever runs,
`stet prove` still passed. It also said that each report is counted once, which is so only of numbered
ones. The next commit corrects both.

## 2027-01-07, a second review, at e0cf844
I looked where the first didn't, and found one bug. The code is the same, so its two are still open.

### Bug
1. **A stream that a background run registers as the monitor stops is polled and can be halted, and
   `monitor` doesn't return.**
   - Input: a stream is halted at once, and its handler arranges to watch it again after a rest. The
     monitor's body then fails at 2 s.
     ```stet
     fn retry_later(name: Str) {
       _ = runs.start(() => {
         _ = tasks.sleep(30s)
         _ = breaker.register(stream(name))
       })
     }
     ```
   - Right answer: `monitor` fails at 2 s, and nothing more is dialed or halted. That's rule 7 in
     NOTES.md, and README.md's "A failure in `body` stops all polling". README.md allows `register` at
     any time inside `monitor`, and forbids only `runs.stop_all` and `runs.after_each_turn`.
   - What it did, in a built program: the stop cut the sleep short, and the stream was dialed every
     second from then on, with nothing logged. With a bad endpoint, its handler ran 2 s after the
     failure. With a good one, `monitor` still hadn't returned when I killed the program at 10 s.
   - In tests, the same happens on a cancel, and when the body starts the run. It doesn't if the handler
     has those two lines itself, or if the run registers only when its sleep gives `:woke`.

### For the owner to decide
- **An HTTPS relay that gives no length may never have its stream halted.** Python's `http.server` under
  `ssl` sent a whole bad report with a 200 and no `content-length`, and closed without TLS's closing
  message. Seven polls counted nothing. Over plain HTTP it's halted after three, and curl accepts it.
  HTTP's standard calls such a body incomplete, but a report that's cut short wouldn't parse anyway.
  The log says to set `Request.allow_close_delimited`, which takes a provider of one's own.
- **Viewers can be moved to a backup that's losing everything.** `backup` sent 1.0 and 20 ms, which is
  ready by the rule. `main`, at 0.06 and 301 ms, was halted, and `ready()[0]`, as in README.md, gave
  `backup` ahead of a `spare` that was good.
- **A handler that computes without waiting holds up every stream,** though rule 6 makes no exception.
  One that was busy for 6 s left another stream undialed for those 6 s, and its halt came 5 s late.
- **A handler's panic inside a `shared` type's edit ends the whole program.** That's Stet's rule, but
  NOTES.md says that a panic in a handler ends only that handler.
- **A registration that's asked under another `Registry` gets a wrong answer, with no warning.** One that
  was halted with 1 and 1 gave `:stopped` with 0 and 0. README.md has an export make a new one, so two
  exports that share a registration could meet this.

### What else I tried, and found right
- HTTPS: a healthy stream beside 500 that hang, 2,000 healthy ones, and the TLS helper killed meanwhile.
- Reused connections: a bad answer just after a timeout, an unasked one on an idle connection, and a
  close as the next request arrives. No stream got another's report, or lost a poll.
- Lone surrogates, huge numbers and repeated names in ignored fields, and an escaped field name. A stream
  key in a malformed body's names or values stayed out of the log.
- The demo with odd names (`a b`, `live/news`, `100%`, `..`), and a base address with a path or a query.
- A handler's tasks, isolated calls and time limits during a stop, and a handler that begins long after
  a deadline while the body is busy. All finished within their 5 s.
- Intervals of 1 µs, and 200,000 streams at once. Stopping is slow at that size (0.2 s for 20,000, 2 to
  7 s for 100,000, 46 s for 200,000), but 100,000 bare runs with no breaker took 5 s too.
- As an importer: `uses` lists, a provider that wraps `OverHttp`, the fakes with `forever`, and
  `stet prove deps`. `stet release` passes on the package.

I didn't try a slow name server, and didn't check what's called proved, which this issue left out.
