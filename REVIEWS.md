# Reviews

## 2027-01-07, at 8b094c7
I found two bugs. Neither is in the counting, holding or clearing.

### Bugs
1. **A whole `sequence` that's written with an exponent is refused, so its stream is never halted.**
   - Input: the demo, with its window of 3, on a relay that answers
     `{"loss_fraction":0.2,"round_trip_ms":800,"sequence":1.0000001E7}`, then `1.0000002E7`, and so
     on. That's how Java prints a double from ten million up. `1e3`, `2e3`, `3e3` does the same.
   - Right answer: it's halted after the third dial. By NOTES.md a `sequence` is malformed if it isn't
     a whole number that fits in 64 bits, and these are. Written `10000001.0`, `10000002.0`, …, the
     same numbers do halt it, and the readings may have exponents.
   - What it did: seven dials and no halt. The log's one line for the stream ended
     `malformed report: "sequence": must be a whole number`, which it is. For `1e3` it said
     `can't have an exponent`.
2. **A program that calls `register` from a provider or an HTTP route doesn't build.**
   - Input: an importer, with the package added and trusted, whose `Endpoints.fetch` registers a spare
     stream when a dial fails. Or one that calls `http.serve` in the monitor's body, with a
     `router.write` route that registers a stream.
   - Right answer: both build. README.md says to call `register` "at any time inside `monitor`", and
     counts a provider as inside it.
   - What it did: the first gets seven `other-route` errors, all in the package's own files. The
     second gets ``no-provider: `main` reaches `Drafts.take_all` ``, as does a route with a bare
     `runs.start` and no breaker. A provider can clear, ask and unregister, and a route can clear and ask.

### For the owner to decide
These fall in gaps that README.md or NOTES.md names, or that a machine sets. Each could hurt.

- **After a relay restarts, one bad report can halt a stream.** Window 3: good 1 to 5, bad 6 and 7,
  a restart, good 1 to 5 with the same readings as before, and a bad 6 with new ones. The five good
  reports were taken for repeats, so it was halted, with nothing in the log.
- **A clear doesn't help with that,** which bears on the open question in NOTES.md. A member sent good
  1 to 5 and bad 6, was cleared, and then sent good 1 to 7. It stayed unready until report 7.
- **Viewers can be sent to a backup whose relay has hung.** `backup` stopped answering at 1 s, and
  `main` was halted at 3 s with `backup` as the ready member. That lasts until `timeout`.
- **A stream that's registered twice in a channel is its own backup.** With both copies of `main` going
  bad at a window of 1, one was halted, and its handler found just `main` ready.
- **A frozen relay with no `sequence` is never logged,** though rule 9 in NOTES.md makes no exception.
  A good report for 90 s logged nothing, and one bad report that was served three times halted its stream.
- **A panic in the importer's own `Log` provider ends that stream's watch for good.** If the line comes
  with the halting report, as "reports have resumed" may, the stream is `:halted` but its handler never runs.
- **Hung endpoints can use up the file descriptors.** With a hard limit of 1,024, 1,500 of them left a
  healthy stream one poll in 9 s, and the log said why. With a limit of 20,000 it was on time.
- **`ready()` in each handler, as in README.md, stalls the monitor when a huge channel degrades at
  once:** 0.7 s for 5,000 members, 2.3 s for 10,000 and 6.6 s for 20,000. Without it, under 0.1 s.

### What else I tried, and found right
- Some 40 odd answers over real HTTP: a BOM, 100,000 levels of nesting, a report's fields inside
  another field or a string, readings at and just over the thresholds, HTTP/1.0, 1xx, two responses to
  one request, and dropped connections.
- A healthy stream beside 40 endpoints that send endless headers, 1xx or tiny chunks, or the slowest
  JSON that fits, and beside 3,000 hung or 5,000 healthy ones. No poll was over 0.15 s late.
- Nested monitors, monitors on four cores with two of them canceled, timeouts and races in a handler,
  registering from a task that then panics, `forever` settings and the largest window.
- 400,000 registrations, as chains of fallbacks (24 MB) and as members that are cleared and leave (14 MB).
- README.md's examples, in a new project that imports the package.

### What's called proved
README.md said that a stream with no channel is proved to be halted as soon as its window is bad. With
`InMemory.record` changed to answer `:too_soon` in place of `:halted`, so that no handler ever runs,
`stet prove` still passed. It also said that each report is counted once, which is so only of numbered
ones. The next commit corrects both.
