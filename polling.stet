// Fetches and counts one stream's reports, and tells the registry and the log of each poll.

part of breaker

// Returns true once the stream is halted, or false if it's unregistered or its monitor stops first.
fn poll_until_halted(stream: Stream, channel: Channel?, key: tasks.Notify) -> Bool {
  // It takes a full window of bad reports, and there's no poll after the one that halts it.
  claim result == is_due(stream, channel)
  claim if result { has_degraded(stream) and is_halted() }
  claim before poll(_, _) { not is_due(stream, channel) }
  claim before Endpoints.fetch(dialed) { dialed == stream.endpoint and not is_due(stream, channel) }

  // Just those reports are counted, each once and in order, so a repeat changes neither count.
  claim before Counts.add(_, added, _) {
    identical(reports_so_far().get(Counts.add.calls.size), added)
  }

  // Every dial is a poll's, so no answer is left out of that.
  claim never uses Endpoints.fetch except [poll]

  // However long an endpoint is down or sends nonsense, that alone never halts its stream.
  claim if result { has_sent_bad_report(stream.thresholds) }

  // The stream's own timing applies, and it only gives up when it's told to.
  claim before poll(_, timeout) { timeout == stream.timeout }
  claim before pause(time) { time == stream.interval }
  claim result or was_told_to_stop()

  // The log is told of every poll that isn't canceled: whether it brought a report, and whether the
  // one before it did. So a relay that keeps repeating itself is logged, once.
  claim before log_gap(name, had_report, problem) {
    polls = polls_so_far()
    name == stream.name
      and had_report == has_report(polls[..polls.size - 1], stream.stale_after)
      and (problem is none) == has_report(polls, stream.stale_after)
  }

  // So is the registry, along with the streaks that a new report left, and this stream's own
  // settings.
  claim before record(recorded, heard, window, needs) {
    recorded == key
      and window == stream.window
      and needs == (channel?.needs else 0)
      and is_latest_poll(heard, stream)
  }

  claim before pause(_) { record.calls.size == poll.calls.size }

  // Each verdict on a member is logged, after any line that its reports have resumed.
  claim before log_hold(name, group, verdict) {
    name == stream.name
      and group == channel
      and last record returned recorded
      and recorded == verdict
      and log_gap.calls.size == poll.calls.size
  }

  claim before pause(_) {
    log_hold.calls.size == if channel is none { 0 } else { poll.calls.size }
  }

  claim if result {
    log_hold.calls.size == if channel is none { 0 } else { poll.calls.size }
  }

  claim never uses Log except [log_gap, log_hold, poll]
  claim never uses Log except [log, poll]  // which is where a panic is caught
  claim before pause(_) { log_gap.calls.size == poll.calls.size }
  claim if result { log_gap.calls.size == poll.calls.size }

  var streaks = Counts {}, recent = Recent {}, had_report = true
  var counted_at = MonotonicTime.distant_past()
  loop {
    invariant streaks.describe(reports_so_far(), stream.thresholds)
    invariant channel is not none or not streaks.have_reached(stream.window) or is_too_soon()
    invariant not is_halted() and not is_too_late()
    invariant Counts.add.calls.size == reports_so_far().size
    invariant identical(recent.reports, reports_so_far()[max(0, reports_so_far().size - 64)..])
    invariant log_gap.calls.size == poll.calls.size and record.calls.size == poll.calls.size
    invariant log_hold.calls.size == if channel is none { 0 } else { poll.calls.size }
    invariant had_report == has_report(polls_so_far(), stream.stale_after)
    invariant counted_at == last_counted_at(polls_so_far())

    polled = poll(stream.endpoint, stream.timeout, key) else return false
    var heard: Heard = :repeat
    if polled is :report(latest, arrived) and not latest.repeats(recent) {
      streaks.add(latest, stream.thresholds)
      recent.add(latest)
      counted_at = arrived
      heard = :counted(streaks)
    }

    problem = polled.problem(counted_at, stream.stale_after)
    if problem is not none { heard = :nothing }
    verdict = record(key, heard, stream.window, channel?.needs else 0)
    if verdict is :too_late { return false }

    log_gap(stream.name, had_report, problem)
    had_report = problem is none

    if channel is some(group) { log_hold(stream.name, group, verdict) }
    if verdict is :halted(_) { return true }
    if not pause(stream.interval) { return false }
  }
}

// Returns false if the run is canceled.
fn pause(time: Duration) -> Bool { tasks.sleep(time) is :woke }

type Poll =
  | report(Report, arrived: MonotonicTime)
  | unusable(LogLine)  // The answer wasn't a report, or there was none.
  | crashed(LogLine)   // The provider panicked, or went over a limit.

// Returns none if the stream has been unregistered, or it's canceled even as a report arrives.
fn poll(endpoint: Url, timeout: Period, key: tasks.Notify) -> Poll? {
  // A poll is one dial. Unless it's cut off, it brings a report just if the answer was one.
  claim Endpoints.fetch.calls.size <= 1
  claim if result is some(polled) and polled is not :crashed(_) {
    any Endpoints.fetch(_) returned answer { polled.is_true_to(answer) }
  }

  // A panic in a provider costs one poll. Otherwise it would leave the stream unwatched.
  polled: Poll? = tasks.isolated(() => {
    // The cancel that follows `unregister` may still be on its way.
    if is_stopped(key) { none } else { fetch_report(endpoint, timeout) }
  }) catch tasks.StopReport(e) {
    :crashed("the poll was stopped: {e}")
  }

  if tasks.is_canceled() { none } else { polled }
}

fn fetch_report(endpoint: Url, timeout: Period) -> Poll {
  claim last Endpoints.fetch returned answer and result.is_true_to(answer)

  match tasks.limit_waits(timeout, () => Endpoints.fetch(endpoint)) {
    :body(body) if body.size > max_body => :unusable("the body is too large: over {max_body} bytes")
    :body(body) => {
      arrived = Clock.monotonic()
      found = Report.parse(body) catch json.Error(e) { return :unusable("malformed report: {e}") }
      :report(found, arrived)
    }
    :unreachable(reason) => :unusable("unreachable: {reason}")
    :timed_out | :canceled => :unusable("no answer within {timeout}")
    :malformed => :unusable("the call broke")
  }
}

// Why the log takes this for a poll that brought no report, if it does. `counted_at` is when the
// last counted report arrived, which may be this one, so only a repeat can be stale.
fn Poll.problem(self, counted_at: MonotonicTime, stale_after: Period) -> LogLine? {
  match self {
    :unusable(reason) | :crashed(reason) => reason
    :report(_, arrived) if arrived - counted_at >= stale_after => "only repeats for {stale_after}"
    :report(_, _) => none
  }
}
