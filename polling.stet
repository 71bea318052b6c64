// Fetches and counts one stream's reports, and tells the registry and the log of each poll.

part of breaker

// Returns true once the stream is halted, or false if it's unregistered or its monitor stops first.
fn poll_until_halted(stream: Stream, channel: Channel?, key: tasks.Notify) -> Bool {
  // It takes a full window of bad reports, so an outage or nonsense alone never halts a stream.
  claim result == is_due(stream, channel)
  claim if result { has_degraded(stream) and is_halted() }
  claim if result { has_sent_bad_report(stream.thresholds) }

  // It polls with the stream's own settings, until that halt or until it's told to stop.
  claim before poll(_, timeout) { timeout == stream.timeout and not is_due(stream, channel) }
  claim before Endpoints.fetch(dialed) { dialed == stream.endpoint and not is_due(stream, channel) }
  claim before pause(time) { time == stream.interval }
  claim result or was_told_to_stop()

  // Each new report is counted once, and the registry and the log are told the truth of every poll.
  claim before Counts.add(_, added, _) { is_next_to_count(added) }
  claim before record(recorded, heard, window, needs) {
    recorded == key
      and are_settings(window, needs, stream, channel)
      and is_latest_poll(heard, stream)
  }

  claim before log_gap(name, had_report, problem) { is_true_gap(name, had_report, problem, stream) }
  claim before log_hold(name, group, verdict) {
    name == stream.name and group == channel and is_verdict_to_log(verdict)
  }

  claim before pause(_) { is_every_poll_recorded() and is_every_poll_logged(channel) }
  claim if result { is_every_poll_logged(channel) }

  // No dial or line goes around those claims, or around `log`, which is where a panic is caught.
  claim never uses Endpoints.fetch except [poll]
  claim never uses Log except [log_gap, log_hold, poll]
  claim never uses Log except [log, poll]

  var counter = Counter {}, had_report = true
  loop {
    invariant counter.is_up_to_date(stream.thresholds)
    invariant had_report == has_report(polls_so_far(), stream.stale_after)
    invariant channel is not none
      or not counter.streaks.have_reached(stream.window)
      or is_too_soon()
    invariant not is_halted() and not is_too_late()
    invariant is_every_poll_recorded() and is_every_poll_logged(channel)

    polled = poll(stream.endpoint, stream.timeout, key) else return false
    is_new = counter.count(polled, stream.thresholds)
    problem = polled.problem(counter.counted_at, stream.stale_after)
    heard: Heard = if is_new {
      :counted(counter.streaks)
    } else if problem is none {
      :repeat
    } else {
      :nothing
    }

    verdict = record(key, heard, stream.window, channel?.needs else 0)
    if verdict is :too_late { return false }

    log_gap(stream.name, had_report, problem)
    had_report = problem is none
    if channel is some(group) { log_hold(stream.name, group, verdict) }

    if verdict is :halted(_) { return true }
    if not pause(stream.interval) { return false }
  }
}

// What a stream's polling keeps of the reports that it has counted. It knows nothing of clears.
type Counter {
  streaks: Counts = Counts {},
  recent: Recent = Recent {},
  counted_at: MonotonicTime = MonotonicTime.distant_past(),  // when the last of them arrived
}

// Returns false, and changes nothing, unless the poll brought a new report.
fn Counter.count(edit self, polled: Poll, thresholds: Thresholds) -> Bool {
  :report(latest, arrived) = polled else return false
  if latest.repeats(@recent) { return false }

  @streaks.add(latest, thresholds)
  @recent.add(latest)
  @counted_at = arrived
  true
}

// Returns false if the run is canceled.
fn pause(time: Duration) -> Bool { tasks.sleep(time) is :woke }

type Poll =
  | report(Report, arrived: MonotonicTime)
  | unusable(LogLine)  // The answer wasn't a report, or there was none.
  | crashed(LogLine)   // The provider panicked, or went over a limit.

// Returns none if the stream has been unregistered, or it's canceled even as a report arrives.
fn poll(endpoint: Url, timeout: Period, key: tasks.Notify) -> Poll? {
  // A poll is one dial. Unless it's cut off, it brings a report just if the answer was one.
  claim Endpoints.fetch.calls.size <= 1
  claim if result is some(polled) and polled is not :crashed(_) {
    any Endpoints.fetch(_) returned answer { polled.is_true_to(answer) }
  }

  // A panic in a provider costs one poll. Otherwise it would leave the stream unwatched.
  polled: Poll? = tasks.isolated(() => {
    // The cancel that follows `unregister` may still be on its way.
    if is_stopped(key) { none } else { fetch_report(endpoint, timeout) }
  }) catch tasks.StopReport(e) {
    :crashed("the poll was stopped: {e}")
  }

  if tasks.is_canceled() { none } else { polled }
}

fn fetch_report(endpoint: Url, timeout: Period) -> Poll {
  claim last Endpoints.fetch returned answer and result.is_true_to(answer)

  match tasks.limit_waits(timeout, () => Endpoints.fetch(endpoint)) {
    :body(body) if body.size > max_body => :unusable("the body is too large: over {max_body} bytes")
    :body(body) => {
      arrived = Clock.monotonic()
      found = Report.parse(body) catch json.Error(e) { return :unusable("malformed report: {e}") }
      :report(found, arrived)
    }
    :unreachable(reason) => :unusable("unreachable: {reason}")
    :timed_out | :canceled => :unusable("no answer within {timeout}")
    :malformed => :unusable("the call broke")
  }
}

// Why the log takes this for a poll that brought no report, if it does. `counted_at` is when the
// last counted report arrived, which may be this one, so only a repeat can be stale.
fn Poll.problem(self, counted_at: MonotonicTime, stale_after: Period) -> LogLine? {
  match self {
    :unusable(reason) | :crashed(reason) => reason
    :report(_, arrived) if arrived - counted_at >= stale_after => "only repeats for {stale_after}"
    :report(_, _) => none
  }
}
