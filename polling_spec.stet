// The rules of polling in their own words, for the claims in polling.stet and watching.stet. Only
// `Report.parse` is shared with the code that they check.

part of breaker

// An answer is a report only if it has a body, and that is within the limit and well formed.
spec fn report_in(answer: Endpoints.fetch) -> Report? {
  if answer is :body(body) and body.size <= 262_144 and Report.parse(body) returns found {
    found
  } else {
    none
  }
}

spec fn Poll.is_true_to(self, answer: Endpoints.fetch) -> Bool {
  if report_in(answer) is some(sent) {
    self is :report(found, _) and identical(found, sent)
  } else {
    self is :unusable(_)
  }
}

spec fn has_sent_bad_report(thresholds: Thresholds) -> Bool {
  any Endpoints.fetch(_) returned answer {
    report_in(answer) is some(sent) and counts.is_degraded([sent], thresholds, 1)
  }
}

// The reports that these polls brought, leaving out repeats.
spec fn distinct_reports(polls: [Poll?]) -> [Report] {
  // No numbered report comes again until 64 others have.
  claim every i in 0..result.size, j in i + 1..min(i + 65, result.size) {
    result[j].sequence is none or result[i] != result[j]
  }

  latest = polls.last() else return []
  earlier = distinct_reports(polls[..polls.size - 1])
  some(:report(found, _)) = latest else return earlier
  if is_repeat(found, earlier) { earlier } else { earlier + [found] }
}

spec fn is_repeat(found: Report, counted: [Report]) -> Bool {
  number = found.sequence else return false
  counted.last()?.sequence == number or any i in max(0, counted.size - 64)..counted.size {
    counted[i].sequence == number
      and counted[i].loss_fraction == found.loss_fraction
      and counted[i].round_trip_ms == found.round_trip_ms
  }
}

spec fn last_counted_at(polls: [Poll?]) -> MonotonicTime {
  latest = polls.last() else return MonotonicTime.distant_past()
  earlier = polls[..polls.size - 1]
  if latest is some(:report(found, arrived)) and not is_repeat(found, distinct_reports(earlier)) {
    arrived
  } else {
    last_counted_at(earlier)
  }
}

// Whether the latest poll, if there is one, brought a new report or a repeat that isn't stale yet.
spec fn has_report(polls: [Poll?], stale_after: Duration) -> Bool {
  latest = polls.last() else return true
  earlier = polls[..polls.size - 1]
  some(:report(found, arrived)) = latest else return false
  not is_repeat(found, distinct_reports(earlier))
    or arrived - last_counted_at(earlier) < stale_after
}

// Whether this says what the latest poll brought. A repeat always follows a counted report.
spec fn is_latest_poll(heard: Heard, stream: Stream) -> Bool {
  polls = polls_so_far()
  is_new = reports_so_far().size > distinct_reports(polls[..polls.size - 1]).size
  match heard {
    :counted(latest) => is_new and latest.describe(reports_so_far(), stream.thresholds)
    :repeat => not is_new and has_report(polls, stream.stale_after) and reports_so_far().size > 0
    :nothing => not is_new and not has_report(polls, stream.stale_after)
  }
}

// Whether these are the stream's window and its channel's needs, which are 0 if it has no channel.
spec fn are_settings(window: Int, needs: Int, stream: Stream, channel: Channel?) -> Bool {
  window == stream.window and needs == (channel?.needs else 0)
}

// Whether it's the first of the reports so far that hasn't been counted.
spec fn is_next_to_count(found: Report) -> Bool {
  identical(reports_so_far().get(Counts.add.calls.size), found)
}

spec fn Counter.is_up_to_date(self, thresholds: Thresholds) -> Bool {
  reports = reports_so_far()
  @streaks.describe(reports, thresholds)
    and Counts.add.calls.size == reports.size
    and identical(@recent.reports, reports[max(0, reports.size - 64)..])
    and @counted_at == last_counted_at(polls_so_far())
}

// Whether this says whether the latest poll brought a report, and whether the one before it did. So
// a relay that keeps repeating itself is logged, once.
spec fn is_true_gap(name: Str, had_report: Bool, problem: LogLine?, stream: Stream) -> Bool {
  polls = polls_so_far()
  name == stream.name
    and had_report == has_report(polls[..polls.size - 1], stream.stale_after)
    and (problem is none) == has_report(polls, stream.stale_after)
}

// Whether it's the latest verdict, and comes after any line that the reports have resumed.
spec fn is_verdict_to_log(verdict: Verdict) -> Bool {
  last record returned recorded and recorded == verdict and log_gap.calls.size == poll.calls.size
}

spec fn is_every_poll_recorded() -> Bool { record.calls.size == poll.calls.size }

// Only a member of a channel has holds to log.
spec fn is_every_poll_logged(channel: Channel?) -> Bool {
  log_gap.calls.size == poll.calls.size
    and log_hold.calls.size == if channel is none { 0 } else { poll.calls.size }
}

spec fn polls_so_far() -> [Poll?] { poll.calls.map(call => call.result else none) }

spec fn reports_so_far() -> [Report] { distinct_reports(polls_so_far()) }

spec fn has_degraded(stream: Stream) -> Bool {
  counts.is_degraded(reports_so_far(), stream.thresholds, stream.window)
}

spec fn is_halted() -> Bool { record returned :halted(_) }

// Whether its handler should be started. With no channel, that takes only a full bad window since
// any clear.
spec fn is_due(stream: Stream, channel: Channel?) -> Bool {
  is_halted()
    or (channel is none and has_degraded(stream) and not is_too_soon() and not is_too_late())
}

// Whether its last counted report left it with less than a window of them since a clear.
spec fn is_too_soon() -> Bool {
  was_last_too_soon(Registry.record.calls.map(call => (call.args.heard, call.result)))
}

spec fn was_last_too_soon(recorded: [(Heard, Verdict?)]) -> Bool {
  (heard, verdict) = recorded.last() else return false
  if heard is :counted(_) {
    verdict == :too_soon
  } else {
    was_last_too_soon(recorded[..recorded.size - 1])
  }
}

// Whether the stream was unregistered, or the monitor stopped, before a poll could be recorded.
spec fn is_too_late() -> Bool { record returned :too_late }

// Whether a poll or a pause was canceled, or the registry said that the stream had ended.
spec fn was_told_to_stop() -> Bool { poll returned none or pause returned false or is_too_late() }
